// All that the survey asks of the file system.
import file_details
import io
import system

// What the system says makes a folder that folder, under any name and on any mount.
pub data Identity { device: Int, inode: Int }

// A `file` is anything that's neither a folder nor a link.
pub type Sighting = folder(Identity) | link(target: Text) | file | missing | failed(why: Text)

// Each path is absolute, with no link before its last name.
pub port Ground {
  look(path: Str) -> Sighting
  names(folder: Str) within forever -> listed(List<Text>) | failed(why: Text)
}

pub data RealGround {}

// The jobs and the links on the disk can lead anywhere, and finding out where is the whole task.
fn to_path(path: Str) -> Path { system.any_path(path) }

fn why(failure: io.Error) -> Text { "{failure.reason}" }

fn look_at(path: Path) -> Sighting {
  stat = io.stat_no_follow(path) else return :missing
  match stat.kind {
    :folder => :folder(Identity { device: stat.device, inode: stat.inode })
    :link => :link(system.decode_file_name(file_details.link_target(path)))
    else => :file
  }
}

pub RealGround is Ground {
  fn look(self, path: Str) -> Sighting {
    look_at(to_path(path)) catch e { :failed(why(e)) }
  }

  fn names(self, folder: Str) -> Ground.names {
    :listed(io.list_names(to_path(folder)) catch e { return :failed(why(e)) })
  }
}
