// Finds where a name in the league's folder leads, without looking outside the folder. The runtime
// is what denies a link out of it, but it prints advice for programmers as it does.
import file_details
import io
import system

pub type Destination =
  | inside
  | outside
  | nowhere    // a name is missing, or the links form a loop
  | same_name  // a full path that's inside only if its folder is this one, and not a namesake

// Linux gives up after this many too.
const max_links = 40

pub fn destination(folder: Path, name: Str) -> Destination {
  var links_left = max_links
  follow(folder, [name], edit links_left)
}

fn names_in(path: Str) -> List<Text> {
  path.split('/').map(name => Text(name)).filter(name => name != "" and name != ".")
}

fn follow(folder: Path, names: [Text], edit links_left: Int) -> Destination {
  var here = List<Text>()
  for at, name in names {
    if name == ".." {
      if here.pop() is none { return :outside }
      continue
    }

    here.push(name)
    path = folder.inside(here.join("/")) else return :nowhere
    stat = io.stat_no_follow(path) else return :nowhere
    if stat.kind is not :link { continue }

    if links_left == 0 { return :nowhere }
    links_left -= 1
    target = system.decode_file_name(file_details.link_target(path))
    onward = names_in(target) + names[at + 1..]
    if target.starts_with("/") { return follow_full_path(folder, onward, edit links_left) }
    return follow(folder, here[..here.size - 1] + onward, edit links_left)
  }

  :inside
}

fn follow_full_path(folder: Path, names: [Text], edit links_left: Int) -> Destination {
  top = names_in(io.real_path(folder))
  if names.first_items(top.size) == top {
    return follow(folder, names[top.size..], edit links_left)
  }

  // The command may have named the folder through a link, and this path may do the same.
  given = names_in(folder.display())
  for at, name in names {
    if name == given.last()
        and follow(folder, names[at + 1..], edit links_left) is :inside | :same_name {
      return :same_name
    }
  }

  :outside
}
