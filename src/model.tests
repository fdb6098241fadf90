// Compares a survey of a generated drive with a slow model that shares none of its code, and then
// removes the listed branches to see whether that does any harm.
import file_details
import io
import system { FakeDisk }
import unix { FileInfo }
import ./branches
import ./drives
import ./rules
import ./survey

table FolderName | text: Str {
  plain          | "a"
  first          | "1"
  second         | "2"
  third          | "3"
  cache          | "@eaDir"
  repository     | ".git"
  holding        | ".hollow"
}

table LinkName | text: Str {
  content      | "link"
  litter       | "._link"
}

type Part = down(FolderName) | up | through(LinkName)
type Parts = List<Part> where 1 <= it.size <= 4
type Names = List<FolderName> where it.size <= 3

type MinClicks = Int where 2 <= it <= 5

type Mail = without_tmp | whole

type Thing =
  | nothing
  | content
  | litter
  | unreadable
  | withheld_folder(FolderName, has_kind: Bool)
  | withheld_litter
  | marker
  | pipe
  | mail(Mail)
  | link(LinkName, is_absolute: Bool, Parts)

type Placement { names: Names, thing: Thing }

// Paths are absolute. Each Set has the folders that hold such a thing themselves.
type Model {
  folders: Set<Text> = Set(),
  with_content: Set<Text> = Set(),
  unreadable: Set<Text> = Set(),
  marked: Set<Text> = Set(),
  links: Map<Text, Text> = Map(),
  litter: Set<Text> = Set(),  // This one has the files and links themselves.
  unseen: Set<Text> = Set(),  // This one has whatever can't be read.
}

const top: Str = "/here/d"

fn parent(path: Str) -> Text { path.cut_last('/').0 }
fn is_within(path: Str, folder: Str) -> Bool { "{path}/".starts_with("{folder}/") }
fn is_held(path: Str) -> Bool { "{path}/".contains("/.hollow/") }

// Adds the thing both to the model and to the disk.
fn Model.place(edit self, placement: Placement) {
  var folder = Text(top)
  for name in placement.names {
    folder += "/{name.text}"
    if @unseen.has(folder) { return }
    @folders.add(folder)
  }

  drives.build(["{folder}/"])
  is_cached = folder.contains("@eaDir")
  match placement.thing {
    :nothing => {}
    :litter => {
      drives.build(["{folder}/Thumbs.db"])
      @litter.add("{folder}/Thumbs.db")
    }
    :content => {
      drives.build(["{folder}/file"])
      if is_cached { @litter.add("{folder}/file") } else { @with_content.add(folder) }
    }
    :pipe => {
      io.remove(system.any_path("{folder}/.DS_Store"))
      drives.build(["{folder}/.DS_Store|"])
      @with_content.add(folder)
    }
    :unreadable => {
      io.remove(system.any_path("{folder}/desktop.ini"))
      drives.build(["{folder}/desktop.ini"])
      drives.set_mode("{folder}/desktop.ini", 0)
      @unreadable.add(folder)
      @unseen.add("{folder}/desktop.ini")
    }
    :withheld_folder(name, has_kind) => {
      path = "{folder}/{name.text}"
      if not @folders.add(path) { return }

      drives.build([path + if has_kind { "?/file" } else { "??/file" }])
      @unreadable.add(path)
      @unseen.add(path)
    }
    :withheld_litter => {
      drives.build(["{folder}/._withheld?"])
      @unreadable.add(folder)
      @unseen.add("{folder}/._withheld")
    }
    :marker => {
      drives.build(["{folder}/.keep"])
      @marked.add(folder)
    }
    :mail(mail) => for name in ["cur", "new", "tmp"] {
      if name == "tmp" and mail is :without_tmp { continue }
      drives.build(["{folder}/{name}/"])
      @folders.add("{folder}/{name}")
    }
    :link(name, is_absolute, parts) => {
      path = "{folder}/{name.text}"
      if @links.has(path) { return }

      relative = parts.map(part => part.text()).join("/")
      @links[path] = if is_absolute { "{top}/{relative}" } else { relative }
      drives.build(["{path} -> {@links[path]}"])
      if name is :content and not is_cached { @with_content.add(folder) } else { @litter.add(path) }
    }
  }
}

fn Part.text(self) -> Text {
  match self {
    :down(name) => name.text
    :up => ".."
    :through(name) => name.text
  }
}

fn Model.has_content(self, folder: Str) -> Bool {
  @with_content.any(path => is_within(path, folder))
}

fn Model.is_empty_on_purpose(self, folder: Str) -> Bool {
  if folder.ends_with("/.git") or folder.ends_with("/.hollow") { return true }
  if ["cur", "new", "tmp"].all(name => @folders.has("{folder}/{name}")) { return true }
  if @has_content(folder) { return false }
  if @marked.has(folder) { return true }

  members = [1, 2, 3].map(n => "{parent(folder)}/{n}").filter(path => @folders.has(path))
  at = members.find(folder) else return false

  // Each bit of a guess says whether that member's unreadable parts, if any, hide content.
  for guess in 0..8 {
    is_filled = List.filled_by(members.size, i => {
      @has_content(members[i])
        or ((guess >> i) % 2 == 1 and @unreadable.any(path => is_within(path, members[i])))
    })

    last_filled = is_filled.find_last_where(is_so => is_so) else continue
    is_half_filled = 2 * is_filled.count(is_so => is_so) >= members.size
    if not is_filled[at] and (is_half_filled or at == last_filled + 1) { return true }
  }

  false
}

// Returns the folder that the link leads to, if any, and adds those on its way to `entered`.
fn Model.resolve(self, link: Str, edit entered: Set<Text>, edit budget: Int) -> Text? {
  target = try @links.get(link)
  if budget == 0 { return none }

  budget -= 1
  var at = if target.starts_with("/") { "" } else { parent(link) }
  for name in target.trim_prefix("/").split('/') {
    at = if name == ".." { parent(at) } else { "{at}/{name}" }
    if not @folders.has(at) and not is_within(top, at) {
      at = try @resolve(at, edit entered, edit budget)
    }

    entered.add(at)
  }

  at
}

// Returns the hollow branches, if the folders in `left_out` stay too.
fn Model.roots(self, left_out: Set<Text>) -> List<Text> {
  var needed = @with_content.union(@unreadable).union(@marked).union(left_out)
  needed.add(top)
  for purposeful in (@folders.keys() + [top]).filter(folder => @is_empty_on_purpose(folder)) {
    needed.extend(@folders.keys().filter(folder => is_within(folder, purposeful)))
  }

  for _ in 0..@links.size {
    for link, _ in @links {
      var budget = 40
      if not is_held(link) and needed.any(path => is_within(path, parent(link))) {
        _ = @resolve(link, edit needed, edit budget)
      }
    }
  }

  hollow = @folders.keys().filter(folder => not needed.any(path => is_within(path, folder)))
  hollow.filter(folder => not hollow.has(parent(folder)))
}

// Leaves out the small branches and surveys again, until there are no more.
fn Model.hollow_branches(self, min_clicks: Int) -> List<Text> {
  var left_out = Set<Text>(), roots = @roots(left_out)
  while roots.any(root => @clicks(root) < min_clicks) {
    for root in roots.filter(root => @clicks(root) < min_clicks) {
      left_out.extend(@folders.keys().filter(folder => is_within(folder, root)))
    }

    roots = @roots(left_out)
  }

  roots.sorted_by(root => (-@clicks(root), root[..])).map(root => {
    "{@clicks(root)} {@litter.count(path => is_within(path, root))} {root}"
  })
}

fn Model.clicks(self, root: Str) -> Int {
  @folders.count(
    folder => folder == root or (is_within(folder, root) and not folder.contains("@eaDir/"))
  )
}

// Asks the disk where a link leads.
fn destination(link: Str) -> Int? {
  found = file_details.metadata(
    system.any_path(link),
    follow: true,
  ) catch io.Error { reason: :invalid, .. } {
    none
  }

  found?.inode
}

fn check_drive(placements: [Placement], min_clicks: Int = 1) {
  var model = Model {}
  drives.build(["{top}/"])
  for placement in placements { model.place(placement) }
  model.with_content.retain(folder => not is_held(folder))
  model.unseen.retain(path => not is_held(parent(path)))
  model.unreadable.retain(folder => not is_held(folder) or model.unseen.has(folder))

  surveyed = with FileInfo = drives.CreationTimes {} {
    with FileInfo = drives.WithheldNames {} { survey.run("d", rules.defaults()) }
  }

  expect surveyed.problems.map(problem => "{top}/{problem.path}").sorted()
    == model.unseen.keys().sorted()

  tree = surveyed.tree
  found = branches.find(tree, rules.defaults(), min_clicks).branches
  expect found.map(branch => "{branch.clicks} {branch.litter_count} {top}/{tree.path(branch.root)}")
    == model.hollow_branches(min_clicks)

  destinations = model.links.map((link, _) => (Text(link), destination(link)))
  for branch in found {
    io.remove_tree(system.any_path("{top}/{tree.path(branch.root)}"))
  }

  for (link, before) in destinations {
    if not is_held(link) and io.exists(system.any_path(parent(link))) {
      expect destination(link) == before
    }
  }
}

with Fs, Disk, FileInfo, FileControl = FakeDisk.new()

test "a survey matches the model, and removing what it lists breaks no link" (
  placements: List<Placement>,
) {
  check_drive(placements)
}

test "the same holds if small branches are left out" (
  placements: List<Placement>,
  min_clicks: MinClicks,
) {
  check_drive(placements, min_clicks)
}

// Generated links mostly dangle at their first name, so this aims them at folders that exist.
test "the same holds for every short route through a small drive" {
  parts: List<Part> = [:down(:plain), :down(:first), :up, :through(:litter)]
  check_drive([
    Placement { names: [:plain, :plain, :first], thing: :nothing },
    Placement { names: [:plain, :first], thing: :litter },
    Placement { names: [:second], thing: :nothing },
    Placement { names: [:first, :plain], thing: :nothing },
    Placement { names: [:first], thing: :link(:litter, false, [:up, :down(:second)]) },
    Placement {
      names: [:plain],
      thing: :link(:content, each(false, true), [each(parts), each(parts), each(parts)]),
    },
  ])
}

test "the same holds wherever litter links join small and large branches" {
  starts: List<Names> = [[:plain], [:first, :plain], [:second]]
  ends: List<Names> = [[:first], [:first, :cache], [:second, :plain], [:third]]
  var placements: List<Placement> = [
    Placement { names: [:first, :cache, :plain], thing: :nothing },
    Placement { names: [:second, :plain, :plain], thing: :nothing },
    Placement { names: [:third, :plain, :plain], thing: :nothing },
  ]
  for names in starts {
    route = Parts(each(ends).map(name => Part.down(name)))
    placements.push(Placement { names, thing: :link(:litter, true, route) })
  }

  check_drive(placements, each(2, 3))
}

test "the same holds wherever the drive lists something that it won't look up" {
  places: List<Names> = [[], [:plain], [:plain, :plain], [:first], [:cache]]
  names = each(places)
  beside: Thing = each(:nothing, :content, :marker)
  withheld: Thing = if each(false, true) {
    :withheld_folder(each(FolderName.all), each(false, true))
  } else {
    :withheld_litter
  }

  check_drive([
    Placement { names, thing: beside },
    Placement { names, thing: withheld },
    Placement { names: Names(names + [:second]), thing: :nothing },
    Placement { names: [:second], thing: :nothing },
  ])
}
