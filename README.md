# frames

A full-screen terminal browser for folders of rendered frames. From names, sizes and dates alone, it
folds numbered images into shots, versions and layers, and shows their gaps, their suspect frames
and which version can supply each stretch.

     sh010
     Newest complete version: v002   Frames 1001-1120, guessed from the files
                                     ▏1001   ▏1022   ▏1043   ▏1065   ▏1086   ▏1107
     v003            14 to render    ━━━━━━━━━━━━━━━━━━  ━━━━━━━━  ━━━━━━━━━━━━━━━
       beauty        7 to render     ▇▇▇▇▇▇▇▇▇▇▇▇▇▇▇▇▇▇▇▇▇▇▇▇▇▇▇×××▇▇▇▇▇▇▇▇▇▇▇▇▇▇▇
       depth         7 to render     ▇▇▇▇▇▇▇▇▇▇▇▇▇▇▇▇▇0000▇▇▇▇▇▇▇▇▇▇▇▇▇▇▇▇▇▇▇▇▇▇▇▇
       matte         7 suspect       ▇▇▇▇▇▇▇▇▇▇▇▇▇▒▒▒▇▇▇▇▇▇▇▇▇▇▇▇▇▇▇▇▇▇▇▇▇▇▇▇▇▇▇▇▇
       trees         7 suspect       ▇▇▇▇▇▇▇▇▇▇▇▇▇▇▂▂▂▂▇▇▇▇▇▇▇▇▇▇▇▇▇▇▇▇▇▇▇▇▇▇▇▇▇▇▇
     v002            complete                         ━━━━      ━━━

     ▇ good  × missing  0 empty  ▂ small  ▒ old  ━ take from this version

## Running it

    stet build
    tmp/main renders
    tmp/main renders --range 1001-1100 > again.txt
    tmp/main renders --pattern '{shot}_{layer}_v{version}.{frame}'
    tmp/main renders --sheet shots.csv

With no range or sheet, a shot needs every frame from the lowest to the highest that any version has.
If that's a single frame, its render may have died or its names been misread. The list then says
`one frame only` in place of `complete`, and `!` lists the shot. `p`, `P`, `n` and `s` count such
shots, on their page and on standard error. A range from `--range` or `f` ends the warning.

Without `--pattern`, names are guessed, which suits layouts such as `sh010/v003/trees/1001.exr`,
`sh010_trees_v003.1001.exr` and `intro_v2_depth_0007.png`. A size or a rate after a version's dot is
read as if `_` stood for that dot, so `intro_v01.1920x1080` is a layer of v01. That's a word of digits
and then `x` and digits, `k`, `p` or `fps`, in any capitals.

A pattern is matched against the end of each path. A final `.*` stands for just the file's extension
if the name fits that way, and otherwise for more, as in `.final.exr`. A pattern needs `{frame}`, and
may have `{shot}`, `{version}`, `{layer}`, `*` and slashes.
The folders above the match begin the shot's name, as in `ep1/sh010`. They stop before the first that
contains the `{shot}`, is the `{layer}`, or is only a version, such as `v003`. With no `{shot}` they're
the whole name, or else it's `.`. To leave out a folder such as `take2` or a date, match it with `*/`.

| Key | What it does |
|-|-|
| ↑ ↓, Enter, Esc | Move, open a shot, go back |
| `/` `!` | Filter by name, or to the shots with problems |
| `p` `P` | Ranges to render again: the missing and empty frames, or the small and old ones too |
| `n` `s` | The newest complete version, or the version for each stretch |
| `f` `x` | In a shot: set its required frames, or excuse the selected layer |
| `o` `r` `?` `q` | List the files left out, scan and read the sheet again, list the keys, quit |

An excuse ends for good at the first scan in which the shot has no layer of that name, in its files or
on the sheet.

A report covers the open shot, or all that are listed. It's shown first, and Enter then quits and
prints it, with tabs between the fields: `sh010  v003  beauty  1001,1074-1080`.

## The shot sheet
Files can't say what was meant to be rendered, but `--sheet FILE` can. FILE is a spreadsheet saved as
CSV, with commas, in UTF-8.

    shot,layer,frames,version,notes
    sh010,,1001-1120,v4,new logo
    sh010,bg,hold 1001,,
    sh020,beauty,1001-1099x2,,on twos
    sh030,,"1001-1040,1060-1080",,trimmed
    intro,logo,1001-1010,,finds intro_logo_v2.1001.exr

Row 1 names the columns, in any order and capitals. Other columns, blank rows and spaces around
fields are ignored.

| Column | What it holds |
|-|-|
| `shot` | The shot, as `p` spells it. With no file and no due version, it has the one version `-`. |
| `frames` | Frames and ranges joined by commas, where `1-6x2` is 1, 3 and 5. Or a hold, such as `hold 1001`: one frame that's shown throughout the shot. |
| `layer`, optional | The layer that needs those frames, even if it has no file. A blank stands for each of the shot's layers that no row names, or failing that, for `main` if no row names it. Any other layer says `not on sheet`, and isn't required. |
| `version`, optional | The version that's due, such as `v4`. If the shot has none of that number, it's listed with everything missing. |

By its name alone, `intro_logo_v2.1001.exr` is the layer `main` of a shot `intro_logo`. The row for
`intro` and `logo` makes it that layer of `intro`, in v2. A row finds the `main` of each shot that's
spelled as its own shot, then one `_`, `-`, `.`, space or `/`, then its layer. Any other layer,
such as the `depth` of `intro_logo_depth_v2`, stays where it is. A row with a blank layer finds nothing
in this way, and nor does any row under `--pattern`. A shot keeps its `main` if it has a row of its own
whose layer is blank, `main` or a twin's name such as `main.exr`. No other row finds those files.

Names have to match exactly, capitals included, except in how the same characters are composed: `é` may
be one character, or `e` and a combining accent. An exact match comes first, and reports use the files'
spelling. Files that are spelled in both ways stay apart.

Where the newest version has no file, the list says `not started`, and `!` lists the shot. A shot off
the sheet is judged by its files, but the list says `not on sheet` in place of `complete`.

The frames that `n` and `s` print are all that a shot's required layers need. Held ones count only if
all those layers are holds. If a shot's rows use a step, three or more successive lone frames that are
equally spaced print as `1003-1007x2`.

The sheet outranks `--range` and `f`, and `x` still excuses its layers. To change anything else, edit
the sheet and press `r`. If that fails, the earlier sheet stays, and the screen says why.

At the start, these exit with 1, giving the reason and any row's number on standard error:
- an unreadable sheet, broken CSV, or a missing or repeated column;
- a blank shot, a bad version, two different versions for a shot, or the same shot and layer twice;
- blank, bad or backward frames, a step of 0, or over 100,000 stepped frames in one row;
- a FILE with an image's extension, which isn't opened.

## Limits
Names, sizes and dates can't settle everything.

| Limit | What to do |
|-|-|
| If every version stops short at the same frame, so does the guessed range. | Give `--range` or `--sheet`, or press `f`. |
| A layer that any version has is required of them all. | Excuse it with `x`, or name the others on a sheet. |
| An excuse goes by the layer's name. It passes to new files if they replace the old ones between two scans, or if the sheet names the layer. | Press `x` again. |
| Each name is read alone, and some read both ways. The last number is the frame in `intro_0001_v1.2`, `intro_0001_fog_v.0003` and the still `intro_v_0003`, but the version in `shot_0010_motion_v_0012`. | Give `--pattern`. |
| Below a folder such as `v003`, four or more digits that end a name after `v_` are the frame, even in `v003/intro_1001_v_0003`. | Give `--pattern '{shot}_{frame}_v_{version}'`. |
| Without a pattern, `v1.2k` and `v1.2p` are always v1 with a size. Any other number after the dot is part of the version, so `v1.1080i` is a version, and `v1.29.97fps` is v1.29. | Give `--pattern`, or put `_` before the size or the rate. |
| `promo_v2.4k/intro_v7` is listed as `promo_v2_4k/intro`, since a folder's size is read as a file's is. | Write the name that the list shows. |
| A name may begin with its folders' names, or be made of them, so `title/end_v1`, `title/title_end_v2` and `title/end/end_title_v3` are one shot. | Give `--pattern`. |
| Alone, `title/end_title` is listed as `title/end`. Beside `title/title_end` it's `title/end_title`, and a row for `title/end` goes to the other. | Write the name that the list shows. |
| A project's folder gives the version in `promo_v2/promo_intro_v7` and `v8_engine/intro_v7`. | Scan from inside that folder. |
| Under a pattern, the folders past a stop don't tell shots apart, so `v1/ep1/sh010_v1` and `v2/ep2/sh010_v2` are one shot. | Spell out the folder, as in `ep1/{shot}_v{version}.{frame}`. |
| A final `.*` doesn't pass over a number after the frame, if the name fits without that. Under `{shot}_v{version}.{frame}.*`, `intro_v1.1001.2.exr` is frame 2 of v1.1001. | End the pattern with `.*.exr`. |
| A note after the version, as in `intro_v2_final`, is a layer. | Excuse a layer with `x`, or pass over the note with a pattern's `*`. |
| Files that are left out, such as `motion_v.012` or a link to a folder, make no version incomplete. | Look at `o`. Give `--pattern`, or scan the linked folder. |
| A preview can be a version: a v2 of JPEGs is complete after a v1 of EXRs. | End a pattern with `.exr`. |
| If over half of a layer's files are tiny and together, they aren't marked as small. | Check a few sizes yourself. |
| An overwrite that died after its first frame looks like a repair, so nothing is marked as old. | Check the render's log. |
| Repairing a layer's two lowest frames looks like an overwrite that died, so the rest are marked as old. | The version is still complete. Use `p`, which leaves old frames out. |
| A row for `beauty` doesn't match twins such as `beauty.exr` and `beauty.jpg`, so all its frames are missing. | Write the name that the open shot shows. |
| If `intro,logo` finds twins, they're named as `logo.exr` and `logo.jpg` are, and `logo` is missing. A row for `logo.exr` doesn't find them by itself. | Move the spare ones out of FOLDER. Or keep the row, add one for `logo.exr`, and excuse `logo`. |
| If two rows spell one name, as `a,b_c` and `a_b,c` do, the one with the longer shot gets the files. The other's frames are missing. | Name the other's files as `a_v1_b_c` is. |
| Beside `intro_logo_v1`, `intro_v1_logo` stays `logo`. The first is its twin, such as `logo.exr`, and the row `intro,logo` doesn't check that twin, so its gaps aren't in `p`. | Add a row with the name that the open shot shows. |
| The filter doesn't match an accent that's composed the other way. | Type a part of the name that has none. |
| Only FILE's own name is checked for an image's extension. A link is followed. | Don't give a link to a render as the sheet. |
| The list and an open shot's heading cut a long list of frames short, with `…`. | Press `n`, which has them all. |

## What's proved
These hold for every call that returns. Two gaps are shared by them all:

- **Which shot, version and layer a name stands for is only tested**, and so is finding its frame at
  all. The rules start from what was read. So a misread name can still join two shots, or make a
  version look complete. Limits and REVIEWS.md have the known cases.
- **The keys and the screen are only tested.** That covers which shots and version a key acts on, that
  `--range`, `f`, `x` and `r` take effect as they should, the counts, strips and warnings, drawing each
  word in its place, and writing a report out.

Each rule ends with anything else that its proof leaves out.

- **The scan.** The program changes no file. Only the sheet's reader opens one, and never under a
  name with an image's extension. Each plain file that the scan finds is listed with its own size and
  date, or named as hidden. Only tested: that the reader is given FILE, which extensions are images',
  what's hidden, a link's size, and folders that can't be read.
- **Guessed frames.** A version's number, as in `v3`, `ver 3` or `version_3`, is never taken for the
  frame. Nor is a number after `v` and a separator, as in `v_3`, with one exception. If it has four
  digits or more, it can be the frame:
  - in a name that ends as `motion_v.0012` does;
  - at the end of a name below a folder such as `v2`;
  - or if no other unlabeled number is a word by itself. The 2 of `1.2`, a repeat of a folder's name
    and a number before a labeled version don't count.

  This covers only a version's first number, so the 2 of `v1.2` can be taken for the frame. Only tested:
  cutting the name from its path, and choosing among its other numbers.
- **Patterns.** The frame and the version's label come from where the pattern has `{frame}` and
  `{version}`. A number as in `v3`, `ver 3` or `version_3` is never the frame, unless the pattern spells
  out that label. Only tested: reading the pattern, and choosing among several ways that it fits.
- **Sequences.** Each listed file is either among those left out, or in exactly one sequence, with its
  own frame, size and date. A version's layer holds one sequence: its paths differ only in their frames,
  and frames of one sign are padded alike. Only tested: that files which belong together aren't split
  up, and which negative frames go with which others.
- **Grouping.** A sequence goes under the shot, version and layer that were read, unless a row finds it.
  Nothing is then cut from those names but versions and their separators, as in `render_v3/intro_v3`.
  A shot may be named in full, as `title/end_title` is, with `~` after it. A layer's name may get an
  ending after `.` or `~`. Only tested: which versions are cut, which shots are named in full, the label
  that a version is shown with, and that only twins get an ending. So it's only tested that two shots
  stay apart, and that a layer matches its row on the sheet, or itself in another version or scan.
- **Layers that a row finds.** With no pattern, the `main` of a shot that a row spells goes under that
  row's shot, is named after the row's layer, and keeps its version. That never happens to a shot with
  its own row for `main`, for a twin or with a blank layer. Nothing else is moved, and under a pattern
  nothing is. Only tested: which names are twins', that it gets no ending and so counts for the row,
  which row gets it if two spell the shot, and that other files have exactly the names they'd have with
  no sheet.
- **What's required.** Off the sheet, each layer of any of the shot's versions is required, unless it's
  excused. A given range is used as it is. A guessed one runs from the lowest to the highest file of
  those layers. A shot holds no excuse for a layer that's in neither its files nor its rows. Only
  tested: which shot and layer a choice goes to after a new scan.
- **The sheet.** A `frames` field that's accepted stands for exactly the frames that it spells. No row
  that was read is lost, or overruled by a later one. Every shot on the sheet is among the shots, with
  the version that's due. Its layers need exactly what the sheet asks, unless they're excused. Each such
  frame is either a nonempty file of the version that's reported on, or in `p`. Only tested: reading the
  CSV's rows, columns and versions, what's refused, and that nothing is added to the rows.
- **Accents.** Spelling the sheet as the files are loses no row and adds none, and changes a name only in
  how its characters are composed. The rules above are about the sheet as it's then spelled. Only
  tested: that a row does take the files' spelling, and that an exact match comes first.
- **Complete.** A version is complete exactly when every required layer has a nonempty file for every
  frame that it needs. An incomplete one says "to render" or "not started", and never "complete".
- **Problems.** A shot counts as having problems if its newest version is incomplete or has no file, or
  if its guessed range is one frame. The list never calls such a shot "complete", and says "not started"
  exactly when the newest version has no file. Only tested: the words "suspect", "one frame only" and
  "not on sheet".
- **Faults.** A sequence's missing, empty, small and old frames are exactly those that NOTES.md
  defines. No file is suspect unless another is over twice its size, or over an hour newer.
- **Reports.** A printed range, stepped or not, expands to exactly the frames that it stands for.
  - `p` has exactly the gaps of each required layer. `P` adds exactly the suspects among the frames that
    the layer needs.
  - `n` has each shot's newest complete version, or "none".
  - `s` has each of the shot's frames under the newest version that can supply it, or "none". A version
    can if it has every required hold, and that frame in each layer that needs it.
  - `o` has all that was left out.
  - Cutting the printed text at line breaks and tabs gives back the rows, apart from a field with a
    character that's unsafe to print.

  Only tested: that v10 is newer than v2b, and which frames are printed with a step.

## What's tested
Beside the examples, a plain model of two shots is compared with the screen and the printed reports,
through real keys, given ranges, excused layers, new scans, a pattern, changing sheets and layers that
only a row can find. A script types into the built program over forty thousand files, with and without
a sheet of 500 rows or a pattern, and over as many again whose 500 layers are all found by their rows,
with and without accents. Drawn cases check sizes after a version's dot, each way to end a pattern, names
that repeat their folder's, and sheets whose accents are composed in several ways.

## What's checked as it runs
It isn't proved that the program never panics. Indexes, arithmetic and the order of a range's ends
are checked at run time wherever the compiler couldn't prove them safe.
