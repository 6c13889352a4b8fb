// Reads a file in the league's folder, unless it's a link out of that folder. The runtime is what
// denies such a link, but it prints a paragraph for programmers as it does. To spare the secretary
// that, this follows each link itself first, without looking outside the folder.
import file_details
import io
import system

pub data LinkOut { file: Text }

type Destination =
  | inside
  | outside
  | nowhere       // a name is missing, or the links form a loop
  | maybe_inside  // a full path, through either this folder or another of the same name

// Linux gives up after this many too.
const max_links = 40

pub fn read(folder: Path, name: Str) -> List<u8> {
  path: Path = "{folder}/{name}"
  var links_left = max_links
  match follow(folder, [name], edit links_left) {
    // If it leads nowhere, the read's own failure says why.
    :inside | :nowhere => io.read(path)

    // This isn't read at all, so the runtime has nothing to deny.
    :outside => fail LinkOut { file: name }

    // Only the runtime can tell which folder it is, so a denial comes after its paragraph.
    :maybe_inside => io.read(path) catch io.Error { reason: :denied, .. } {
      fail LinkOut { file: name }
    }
  }
}

fn names_in(path: Str) -> List<Text> {
  path.split('/').map(name => Text(name)).filter(name => name != "" and name != ".")
}

fn follow(folder: Path, names: [Text], edit links_left: Int) -> Destination {
  var here = List<Text>()
  for at, name in names {
    if name == ".." {
      if here.pop() is none { return :outside }
      continue
    }

    here.push(name)
    path = folder.inside(here.join("/")) else return :nowhere
    stat = io.stat_no_follow(path) else return :nowhere
    if stat.kind is not :link { continue }

    if links_left == 0 { return :nowhere }
    links_left -= 1
    target = system.decode_file_name(file_details.link_target(path))
    onward = names_in(target) + names[at + 1..]
    if target.starts_with("/") { return follow_full_path(folder, onward, edit links_left) }
    return follow(folder, here[..here.size - 1] + onward, edit links_left)
  }

  :inside
}

fn follow_full_path(folder: Path, names: [Text], edit links_left: Int) -> Destination {
  top = names_in(io.real_path(folder))
  if names.first_items(top.size) == top {
    return follow(folder, names[top.size..], edit links_left)
  }

  // The command may have named the folder through a link, and this path may do the same. But it may
  // also be in another folder of that name, and telling them apart would take access outside.
  given = names_in(folder.display())
  for at, name in names {
    if name == given.last()
        and follow(folder, names[at + 1..], edit links_left) is :inside | :maybe_inside {
      return :maybe_inside
    }
  }

  :outside
}
