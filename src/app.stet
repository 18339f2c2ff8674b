// What the user is looking at, and what she can do to it. This module knows nothing of the screen.
import unicode
import ./carry_over
import ./catalog { Catalog }
import ./patterns { Pattern }
import ./ranges { Span }
import ./reports { Report }
import ./scan { Listing }
import ./sheet { Sheet }
import ./shots { Choices, Shot }

// A shot passes if each word is in its name, or in one of its versions' or layers'.
pub data Filter { words: Text = "", only_troubled: Bool = false }

// These come from the command line, and hold for every shot. The sheet outranks the range.
pub data Settings { range: Span? = none, pattern: Pattern? = none }

// The state is copied at every key, so what's large in it is Frozen.
pub type App {
  settings: Settings,
  listing: Frozen<Listing>,
  pub readonly sheet: Frozen<Sheet>? = none,
  pub readonly catalog: Frozen<Catalog>,
  pub readonly filter: Filter = Filter {},
  // The positions in the catalog of the shots that pass the filter.
  pub readonly shown: List<Size> = [],
  // A position in `shown`, or 0 if that's empty.
  pub selected: Size = 0,
  pub is_typing_filter: Bool = false,
  // Whether the selected shot fills the screen, and which of its rows is selected.
  pub is_open: Bool = false,
  pub row: Size = 0,
  pub typed_range: Text? = none,
  // A message that stays until the next key.
  pub notice: Text = "",
  pub report: Frozen<Report>? = none,
  pub wants_scan: Bool = false,
  // What to print once the screen has closed.
  pub output: Text = "",
  pub output_warning: Text? = none,
}

pub fn App.new(
  take listing: Listing,
  take settings: Settings = Settings {},
  take sheet: Sheet? = none,
) -> App {
  var app = App { settings, listing: Frozen.of(Listing {}), catalog: Frozen.of(Catalog {}) }
  app.load(listing, sheet)
  app
}

// Takes in a new scan and a new sheet. Where either is none, the earlier one stays. The filter, the
// selection and each shot's choices are kept.
pub fn App.load(edit self, take listing: Listing?, take sheet: Sheet? = none) {
  if listing is none and sheet is none { return }
  if take listing is some(scanned) { @listing = Frozen.of(scanned) }
  if take sheet is some(reread) { @sheet = Frozen.of(reread) }

  before = @selected_shot()
  written = @sheet else Frozen.of<Sheet>(Map())
  var folded = catalog.fold(@listing, @settings.pattern, written, @settings.range)
  carry_over.keep_choices(edit folded, @catalog)
  @catalog = Frozen.of(folded)
  @apply_filter(before)

  @is_open = @is_open and @selected_shot()?.name == before?.name
  if @open_shot() is some(shot) and @row >= row_count(shot) { @row = 0 }
}

pub fn App.shot_at(self, row: Size) -> Frozen<Shot> { @catalog.shots[@shown[row]] }

pub fn App.selected_shot(self) -> Frozen<Shot>? {
  if @shown.is_empty() { none } else { @shot_at(@selected) }
}

pub fn App.open_shot(self) -> Frozen<Shot>? {
  if @is_open { @selected_shot() } else { none }
}

pub fn App.open(edit self) { (@is_open, @row) = (not @shown.is_empty(), 0) }

// What was chosen for the shot may have solved its problems, so the filter is applied again.
pub fn App.close(edit self) {
  @is_open = false
  @apply_filter(@selected_shot())
}

pub fn App.is_typing(self) -> Bool { @is_typing_filter or @typed_range is not none }

// A report covers the open shot, or else all that pass the filter.
pub fn App.shots_in_view(self) -> List<Frozen<Shot>> {
  if @open_shot() is some(shot) { [shot] } else { @shown.map(at => @catalog.shots[at]) }
}

// The position of the selected row's version, or else of the newest.
pub fn App.version_in_view(self) -> Size {
  if @open_shot() is some(shot) { row_at(shot, @row).version } else { 0 }
}

pub fn App.show(edit self, take report: Report) { @report = Frozen.of(report) }

pub fn App.ask_for_range(edit self) {
  shot = @open_shot() else panic("only an open shot asks for a range")
  if shot.plan is none {
    @typed_range = ""
  } else {
    @notice = "To change this shot's frames, edit the sheet and press r."
  }
}

// Sets the open shot's required frames. A blank range goes back to the guess.
pub fn App.enter_range(edit self, typed: Str) {
  shot = @open_shot() else panic("only an open shot asks for a range")
  range = Span.read(typed.trim())
  if range is none and not typed.is_blank() {
    @notice = "Write the first and the last frame, as in 1001-1100."
    return
  }

  @choose(shot, Choices { ..shot.choices, range })
  @typed_range = none
}

// Excuses the selected layer in all the open shot's versions, or requires it again.
pub fn App.toggle_layer(edit self) {
  shot = @open_shot() else panic("only an open shot shows its layers")
  layer = row_at(shot, @row).layer else {
    @notice = "Select a layer first."
    return
  }

  if shot.frames_of(layer) is none {
    @notice = "To require this layer, edit the sheet and press r."
    return
  }

  var choices = shot.choices
  if choices.excused.has(layer) {
    choices.excused.swap_remove(layer)
  } else {
    choices.excused.add(layer)
  }

  @choose(shot, choices)
}

fn App.choose(edit self, shot: Shot, take choices: Choices) {
  changed = Shot.of(shot.name, shot.versions, choices, shot.plan) else {
    @notice = "At least one layer has to be required."
    return
  }

  at = @shown[@selected]
  @catalog.edit_value(whole => { whole.shots[at] = Frozen.of(changed) })
}

pub fn App.set_filter(edit self, take filter: Filter) {
  @filter = filter
  @apply_filter(@selected_shot())
}

// The selection goes to `wanted`, if that passes.
fn App.apply_filter(edit self, wanted: Frozen<Shot>?) {
  words = unicode.lower(@filter.words)
  var shown = List<Size>()
  for at, shot in @catalog.shots {
    if @filter.only_troubled and not shot.is_troubled() { continue }
    if words.words().all(word => mentions(shot, word)) { shown.push(at) }
  }

  @selected = shown.find_where(at => @catalog.shots[at].name == wanted?.name) else 0
  @shown = shown
}

fn mentions(shot: Shot, word: Str) -> Bool {
  unicode.lower(shot.name).contains(word)
    or shot.versions.any(version => unicode.lower(version.label).contains(word))
    or shot.layers.any(layer => unicode.lower(layer).contains(word))
}

// An open shot has a row for each version, followed by one for each of the shot's layers.
pub data Row { version: Size, layer: Text? }

pub fn row_count(shot: Shot) -> Size { shot.versions.size * (shot.layers.size + 1) }

pub fn row_at(shot: Shot, at: Size) -> Row {
  place = at % (shot.layers.size + 1)
  Row { version: at / (shot.layers.size + 1), layer: shot.layers.get(place - 1) }
}
