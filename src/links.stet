// Follows symbolic links, as long as they stay inside the archive. File managers make absolute
// links, which the standard library refuses, so this takes the steps itself.
import file_details
import io
import system

// Linux gives up after as many.
const max_links = 40

pub table Problem | message: Str {
  broken          | "it's a link to nothing"
  circle          | "it's a link that goes in a circle"
  outside         | "it's a link that leads out of the archive"
  top             | "it's a link to the whole archive"
}

pub data BadLink { path: Text, problem: Problem }

pub fn BadLink.message(self) -> Text { "{@path}: {@problem.message}" }

fn names_in(path: Str) -> List<Text> {
  path.split('/').filter(name => name is not "" | ".").map(name => "{name}")
}

// Returns the path below `top`, with no links in it, of what `path` leads to. `location` is the
// absolute path of `top`.
pub fn follow(top: io.Folder, location: Str, path: Str) -> Text {
  var reached = List<Text>(), ahead = names_in(path).reversed(), links = 0
  while ahead.pop() is some(name) {
    if name == ".." {
      _ = reached.pop() else fail BadLink { path, problem: :outside }
      continue
    }

    reached.push(name)
    next = reached.join("/")
    stat = top.stat(next) else {
      if links > 0 { fail BadLink { path, problem: :broken } }
      fail top.error(next, :missing)
    }

    if stat.kind != :link { continue }

    _ = reached.pop()
    links += 1
    if links > max_links { fail BadLink { path, problem: :circle } }
    target = system.decode_file_name(file_details.link_target_in(top, next))
    var names = names_in(target)
    if target.starts_with("/") {
      home = names_in(location)
      if names.first_items(home.size) != home { fail BadLink { path, problem: :outside } }
      names.remove_range(0, home.size)
      reached.clear()
    }

    ahead.append(names.reversed())
  }

  if reached.is_empty() { fail BadLink { path, problem: :top } }
  reached.join("/")
}
