// Follows a symbolic link one name at a time, as the kernel does, to learn which surveyed folders
// it needs. Where it ends isn't enough: a link to old/../report.txt breaks without old.
import file_details
import io
import system
import unix { Metadata }
import ./pathnames { max_links, names_in, parent_of }
import ./rules { holding_name }
import ./tree { Id, Tree, top }

pub data Link { holder: Id, name: Text, target: Text }
pub data Identity { device: Int, inode: Int }

pub fn Identity.of(metadata: Metadata) -> Identity {
  Identity { device: metadata.device, inode: metadata.inode }
}

// A folder is recognized in two ways. Its name works on network drives whose inode numbers drift.
// Its identity works where a link spells it in another case, or reaches it through a bind mount.
pub type Tracer {
  tree: read Tree,
  top_folder: read io.Folder,
  top_path: Str,
  identities: [Identity?],
  by_name: Map<(Id, Text), Id> = Map(),
  by_identity: Map<Identity, List<Id>> = Map(),
}

// `real_path` is the top's absolute path with no links in it, and `identities` has one for each Id,
// unless that folder can't be looked up.
pub fn Tracer.new(
  tree: Tree,
  top_folder: io.Folder,
  real_path: Str,
  identities: [Identity?],
) -> Tracer {
  var tracer = Tracer { tree, top_folder, top_path: real_path.trim_suffix("/"), identities }
  for id, folder in tree.folders {
    tracer.by_name[(folder.parent, folder.name)] = id
    if identities[id] is some(identity) { tracer.by_identity.get_or_insert(identity, []).push(id) }
  }

  tracer
}

// `elsewhere` holds an absolute path with no links in it. The root's is empty.
type Place = surveyed(Id) | elsewhere(Text)

// What a name stands for. A path can't go on past a file or a missing name.
type Step = folder(Place, Identity?) | link(target: Text) | end

// Calls `visit` with each surveyed folder that the link enters, even if it dangles or loops. Fails
// if the link goes where this user can't look, after visiting the folders up to there. Inside a
// .hollow, whose batches are private, it just ends instead.
pub fn Tracer.follow(self, link: Link, visit: fn(Id)) {
  var place = Place.surveyed(link.holder), step = Step.link(link.target)
  var names_left = List<Text>(), links_followed = 0
  loop {
    match step {
      :end => return
      :folder(entered, identity) => {
        place = entered
        if identity is some(known) and @by_identity.get(known) is some(ids) {
          for id in ids { visit(id) }
        }
      }
      :link(target) => {
        if links_followed == max_links { return }
        links_followed += 1
        if target.starts_with("/") { place = @place_at("") }
        for name in reverse names_in(target) { names_left.push(name) }
      }
    }

    name = names_left.pop() else return
    step = @look_up(place, name) catch e {
      if not @is_in_holding(place) { fail e }
      Step.end
    }
  }
}

fn Tracer.is_in_holding(self, place: Place) -> Bool {
  match place {
    :surveyed(id) => @tree.folders[id].name == holding_name
    :elsewhere(path) => path.split('/').has(holding_name)
  }
}

fn Tracer.look_up(self, place: Place, name: Str) -> Step {
  match place {
    :surveyed(id) => @look_in_tree(id, name)
    :elsewhere(path) if name == ".." => @look_at(parent_of(path))
    :elsewhere(path) => @look_at("{path}/{name}")
  }
}

fn Tracer.look_in_tree(self, id: Id, name: Str) -> Step {
  if name == ".." {
    return if id == top { @look_at(parent_of(@top_path)) } else { @enter(@tree.folders[id].parent) }
  }

  if @by_name.get((id, Text(name))) is some(child) { return @enter(child) }

  // A whole path gets through folders that can't be listed, but may be too long for the kernel.
  // Then its folders are opened one by one.
  path = @tree.path_in(id, name)
  absolute = "{@top_path}/{path}"
  @look_at(absolute) catch io.Error { reason: :invalid, .. } {
    metadata = file_details.metadata_in(@top_folder, path)
    @step_to(absolute, metadata, () => file_details.link_target_in(@top_folder, path))
  }
}

fn Tracer.look_at(self, absolute: Str) -> Step {
  // A link may leave the tree and come back. Only metadata and other links are read out there.
  path = system.any_path(if absolute.is_empty() { "/" } else { absolute })
  metadata = file_details.metadata(path, follow: false)
  @step_to(absolute, metadata, () => file_details.link_target(path))
}

fn Tracer.step_to(
  self,
  absolute: Str,
  found: Metadata?,
  read_link: fn() -> List<u8> fails io.Error,
) -> Step {
  metadata = found else return :end
  match metadata.kind {
    :folder => :folder(@place_at(absolute), Identity.of(metadata))
    :link => :link(system.decode_file_name(read_link()))
    else => :end
  }
}

fn Tracer.enter(self, id: Id) -> Step { :folder(:surveyed(id), @identities[id]) }

// A surveyed folder is known by its name even after a clearing has moved it.
fn Tracer.place_at(self, absolute: Str) -> Place {
  if absolute == @top_path { return :surveyed(top) }

  below = absolute.strip_prefix("{@top_path}/") else return :elsewhere(absolute)
  var id = top
  for name in below.split('/') {
    id = @by_name.get((id, Text(name))) else return :elsewhere(absolute)
  }

  :surveyed(id)
}
