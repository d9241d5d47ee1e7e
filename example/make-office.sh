#!/bin/sh
# Makes a small forestry office in a new folder, with a list of jobs that has one of each fault.
set -eu
mkdir "$1"
cp "$(dirname "$0")/jobs.json" "$1"
cd "$1"

mkdir -p office/maps/stands office/maps/lidar office/plots/incoming office/permits nas/nightly
touch office/maps/stands/north.gpkg office/maps/lidar/north.laz office/plots/plot-17.csv
touch office/permits/felling-2026.pdf

# The maps were once called gis, and the tablets' share is really a folder among the plots.
ln -s maps office/gis
ln -s office/plots/incoming tablets
ln -s nas/nightly backup
