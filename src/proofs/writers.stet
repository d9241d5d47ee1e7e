// Why one sample in each destination finds every pair of writers.
part of writers

// Whether the leg's job is reported with each other job that writes a sample in its destination.
spec fn is_done(network: Network, clashes: [Clash], inner: Leg) -> Bool {
  sample = inner.to + [network.sample_name]
  every outer in network.legs {
    if outer.job != inner.job and outer.writes(sample) and inner.writes(sample) {
      any clash in clashes { clash.is_between(outer.job, inner.job) }
    }
  }
}

proof fn both_write_sample(network: Network, outer: Leg, inner: Leg, file: [Text]) {
  require outer.writes(file), inner.writes(file), outer.to.size <= inner.to.size
  require is_unnamed(outer.exclusions, network.sample_name),
    is_unnamed(inner.exclusions, network.sample_name)
  claim outer.writes(inner.to + [network.sample_name])
    and inner.writes(inner.to + [network.sample_name])

  outer.writes_sample(inner.to, network.sample_name, file[inner.to.size..])
  inner.writes_sample(inner.to, network.sample_name, file[inner.to.size..])
}

proof fn samples_show_all(network: Network, clashes: [Clash]) {
  require every inner in network.legs { is_done(network, clashes, inner) }
  claim if network.has_ordinary_sample() {
    every file: Place { shows_writers_of(clashes, network, file) }
  }

  if network.has_ordinary_sample() {
    prove every file: Place { shows_writers_of(clashes, network, file) } by {
      prove every inner in network.legs {
        every outer in network.legs {
          if outer.job != inner.job
              and outer.writes(file)
              and inner.writes(file)
              and outer.to.size <= inner.to.size {
            any clash in clashes { clash.is_between(outer.job, inner.job) }
          }
        }
      } by {
        both_write_sample(network, outer, inner, file)
      }
    }
  }
}

// Whether no two legs of the job collide at the sample in a folder.
spec fn is_clear(atlas: Atlas, network: Network, job: Size, folder: [Text]) -> Bool {
  every one in network.legs {
    every other in network.legs {
      if one.job == job and other.job == job {
        not collide(atlas, one, other, folder + [network.sample_name])
      }
    }
  }
}

proof fn samples_collide(atlas: Atlas, network: Network, outer: Leg, inner: Leg, file: [Text]) {
  require collide(atlas, outer, inner, file), outer.to.size <= inner.to.size
  require is_unnamed(outer.exclusions, network.sample_name),
    is_unnamed(inner.exclusions, network.sample_name)
  claim collide(atlas, outer, inner, inner.to + [network.sample_name])

  both_write_sample(network, outer, inner, file)
}

proof fn samples_show_overwrites(atlas: Atlas, network: Network, clashes: [Clash]) {
  require every leg in network.legs {
    is_clear(atlas, network, leg.job, leg.to)
      or any clash in clashes { clash.is_overwrite_by(leg.job) }
  }

  claim if network.has_ordinary_sample() {
    every file: Place { shows_overwrites_of(clashes, atlas, network, file) }
  }

  if network.has_ordinary_sample() {
    prove every file: Place { shows_overwrites_of(clashes, atlas, network, file) } by {
      prove every inner in network.legs {
        every outer in network.legs {
          if outer.job == inner.job
              and collide(atlas, outer, inner, file)
              and outer.to.size <= inner.to.size {
            any clash in clashes { clash.is_overwrite_by(inner.job) }
          }
        }
      } by {
        samples_collide(atlas, network, outer, inner, file)
      }
    }
  }
}
