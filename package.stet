stet 55 sha384:26ddffcae810c9e652173bd82c143449b901fbec22662ef3d37be99e9c436ea6b13803723d2f2c6d0cbd96cded67af8a

// Jobs and links can lead anywhere, so it may look anywhere. It may not write, run or connect.
limits src/main.stet
  may read anything
  only src/main, src/ground may use files
