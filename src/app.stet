// What the user is looking at, and what she can do to it. This module knows nothing of the screen.
import unicode
import ./catalog { Catalog }
import ./reports { Report }
import ./scan { Listing }
import ./shots { Choices, Shot }

// A shot passes if each word is in its name, or in one of its versions' or layers'.
pub data Filter { words: Text = "", only_troubled: Bool = false }

// The state is copied at every key, so what's large in it is Frozen.
pub type App {
  pub readonly catalog: Frozen<Catalog>,
  pub readonly filter: Filter = Filter {},
  // The positions in the catalog of the shots that pass the filter.
  pub readonly shown: List<Size> = [],
  // A position in `shown`, or 0 if that's empty.
  pub selected: Size = 0,
  pub is_typing_filter: Bool = false,
  // Whether the selected shot fills the screen, and which of its rows is selected.
  pub is_open: Bool = false,
  pub row: Size = 0,
  pub report: Frozen<Report>? = none,
  // What to print once the screen has closed.
  pub output: Text = "",
}

pub fn App.new(listing: Listing) -> App {
  var app = App { catalog: Frozen.of(catalog.fold(listing, _ => Choices {})) }
  app.set_filter(Filter {})
  app
}

pub fn App.shot_at(self, row: Size) -> Frozen<Shot> { @catalog.shots[@shown[row]] }

pub fn App.selected_shot(self) -> Frozen<Shot>? {
  if @shown.is_empty() { none } else { @shot_at(@selected) }
}

pub fn App.open_shot(self) -> Frozen<Shot>? {
  if @is_open { @selected_shot() } else { none }
}

pub fn App.open(edit self) { (@is_open, @row) = (not @shown.is_empty(), 0) }

// A report covers the open shot, or else all that pass the filter.
pub fn App.shots_in_view(self) -> List<Frozen<Shot>> {
  if @open_shot() is some(shot) { [shot] } else { @shown.map(at => @catalog.shots[at]) }
}

// The position of the selected row's version, or else of the newest.
pub fn App.version_in_view(self) -> Size {
  if @open_shot() is some(shot) { row_at(shot, @row).version } else { 0 }
}

pub fn App.show(edit self, take report: Report) { @report = Frozen.of(report) }

// The selection stays on its shot, if that still passes.
pub fn App.set_filter(edit self, take filter: Filter) {
  before = @shown.get(@selected)
  words = unicode.lower(filter.words)
  var shown = List<Size>()
  for at, shot in @catalog.shots {
    if filter.only_troubled and not shot.is_troubled() { continue }
    if words.words().all(word => mentions(shot, word)) { shown.push(at) }
  }

  @selected = shown.find_where(at => at == before) else 0
  (@shown, @filter) = (shown, filter)
}

fn mentions(shot: Shot, word: Str) -> Bool {
  unicode.lower(shot.name).contains(word)
    or shot.versions.any(version => unicode.lower(version.label).contains(word))
    or shot.layers.any(layer => unicode.lower(layer).contains(word))
}

// An open shot has a row for each version, followed by one for each of the shot's layers.
pub data Row { version: Size, layer: Text? }

pub fn row_count(shot: Shot) -> Size { shot.versions.size * (shot.layers.size + 1) }

pub fn row_at(shot: Shot, at: Size) -> Row {
  place = at % (shot.layers.size + 1)
  Row { version: at / (shot.layers.size + 1), layer: shot.layers.get(place - 1) }
}
