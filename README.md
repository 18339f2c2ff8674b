# frames

A full-screen terminal browser for folders of rendered frames. From names, sizes and dates alone, it
folds numbered images into shots, versions and layers, and shows their gaps, their suspect frames
and which version can supply each stretch.

     sh010
     Newest complete version: v002   Frames 1001-1120, guessed from the files
                                     ▏1001   ▏1022   ▏1043   ▏1065   ▏1086   ▏1107
     v003            14 to render    ━━━━━━━━━━━━━━━━━━  ━━━━━━━━  ━━━━━━━━━━━━━━━
       beauty        7 to render     ▇▇▇▇▇▇▇▇▇▇▇▇▇▇▇▇▇▇▇▇▇▇▇▇▇▇▇×××▇▇▇▇▇▇▇▇▇▇▇▇▇▇▇
       depth         7 to render     ▇▇▇▇▇▇▇▇▇▇▇▇▇▇▇▇▇0000▇▇▇▇▇▇▇▇▇▇▇▇▇▇▇▇▇▇▇▇▇▇▇▇
       matte         7 suspect       ▇▇▇▇▇▇▇▇▇▇▇▇▇▒▒▒▇▇▇▇▇▇▇▇▇▇▇▇▇▇▇▇▇▇▇▇▇▇▇▇▇▇▇▇▇
       trees         7 suspect       ▇▇▇▇▇▇▇▇▇▇▇▇▇▇▂▂▂▂▇▇▇▇▇▇▇▇▇▇▇▇▇▇▇▇▇▇▇▇▇▇▇▇▇▇▇
     v002            complete                         ━━━━      ━━━

     ▇ good  × missing  0 empty  ▂ small  ▒ old  ━ take from this version

## Running it

    stet build
    tmp/main renders
    tmp/main renders --range 1001-1100 > again.txt
    tmp/main renders --pattern '{shot}_{layer}_v{version}.{frame}'
    tmp/main renders --sheet shots.csv

With no range or sheet, a shot needs every frame from the lowest to the highest that any version has.
If that's a single frame, its render may have died or its names been misread. The list then says
`one frame only` in place of `complete`, and `!` lists the shot. `p`, `P`, `n` and `s` count such
shots, on their page and on standard error. A range from `--range` or `f` ends the warning.

Without `--pattern`, names are guessed, which suits layouts such as `sh010/v003/trees/1001.exr`,
`sh010_trees_v003.1001.exr` and `intro_v2_depth_0007.png`. A pattern is matched against the end of
each path. It needs `{frame}`, and may have `{shot}`, `{version}`, `{layer}`, `*` and slashes.
The folders above the match begin the shot's name, as in `ep1/sh010`. They stop before the first that
contains the `{shot}`, is the `{layer}`, or is only a version, such as `v003`. With no `{shot}` they're
the whole name, or else it's `.`. To leave out a folder such as `take2` or a date, match it with `*/`.

| Key | What it does |
|-|-|
| ↑ ↓, Enter, Esc | Move, open a shot, go back |
| `/` `!` | Filter by name, or to the shots with problems |
| `p` `P` | Ranges to render again: the missing and empty frames, or the small and old ones too |
| `n` `s` | The newest complete version, or the version for each stretch |
| `f` `x` | In a shot: set its required frames, or excuse the selected layer |
| `o` `r` `?` `q` | List the files left out, scan and read the sheet again, list the keys, quit |

A report covers the open shot, or all that are listed. It's shown first, and Enter then quits and
prints it, with tabs between the fields: `sh010  v003  beauty  1001,1074-1080`.

## The shot sheet
Files can't say what was meant to be rendered, but `--sheet FILE` can. FILE is a spreadsheet saved as
CSV, with commas, in UTF-8.

    shot,layer,frames,version,notes
    sh010,,1001-1120,v4,new logo
    sh010,bg,hold 1001,,
    sh020,beauty,1001-1099x2,,on twos
    sh030,,"1001-1040,1060-1080",,trimmed
    intro,logo,1001-1010,,finds intro_logo_v2.1001.exr

Row 1 names the columns, in any order and capitals. Other columns, blank rows and spaces around
fields are ignored.

| Column | What it holds |
|-|-|
| `shot` | The shot, exactly as `p` spells it. With no file and no due version, it has the one version `-`. |
| `frames` | Frames and ranges joined by commas, where `1-6x2` is 1, 3 and 5. Or a hold, such as `hold 1001`: one frame that's shown throughout the shot. |
| `layer`, optional | The layer that needs those frames, even if it has no file. A blank stands for each of the shot's layers that no row names, or failing that, for `main` if no row names it. Any other layer says `not on sheet`, and isn't required. |
| `version`, optional | The version that's due, such as `v4`. If the shot has none of that number, it's listed with everything missing. |

By its name alone, `intro_logo_v2.1001.exr` is the layer `main` of a shot `intro_logo`. The row for
`intro` and `logo` makes it that layer of `intro`, in v2. A row finds the `main` of each shot that's
spelled exactly as its own shot, then one `_`, `-`, `.`, space or `/`, then its layer. Any other layer,
such as the `depth` of `intro_logo_depth_v2`, stays where it is. A row with a blank layer finds nothing
in this way, and nor does any row under `--pattern`.

Where the newest version has no file, the list says `not started`, and `!` lists the shot. A shot off
the sheet is judged by its files, but the list says `not on sheet` in place of `complete`.

The frames that `n` and `s` print are all that a shot's required layers need. Held ones count only if
all those layers are holds. If a shot's rows use a step, three or more successive lone frames that are
equally spaced print as `1003-1007x2`.

The sheet outranks `--range` and `f`, and `x` still excuses its layers. To change anything else, edit
the sheet and press `r`. If that fails, the earlier sheet stays, and the screen says why.

At the start, these exit with 1, giving the reason and any row's number on standard error:
- an unreadable sheet, broken CSV, or a missing or repeated column;
- a blank shot, a bad version, two different versions for a shot, or the same shot and layer twice;
- blank, bad or backward frames, a step of 0, or over 100,000 stepped frames in one row;
- a FILE with an image's extension, which isn't opened.

## Limits
Names, sizes and dates can't settle everything.

| Limit | What to do |
|-|-|
| If every version stops short at the same frame, so does the guessed range. | Give `--range` or `--sheet`, or press `f`. |
| A layer that any version has is required of them all. | Excuse it with `x`, or name the others on a sheet. |
| Each name is read alone, and some read both ways. The last number is the frame in `intro_0001_v1.2`, `intro_0001_fog_v.0003` and the still `intro_v_0003`, but the version in `shot_0010_motion_v_0012`. | Give `--pattern`. |
| Below a folder such as `v003`, four or more digits that end a name after `v_` are the frame, even in `v003/intro_1001_v_0003`. | Give `--pattern '{shot}_{frame}_v_{version}'`. |
| A project's folder gives the version in `promo_v2/promo_intro_v7` and `v8_engine/intro_v7`. | Scan from inside that folder. |
| Under a pattern, the folders past a stop don't tell shots apart, so `v1/ep1/sh010_v1` and `v2/ep2/sh010_v2` are one shot. | Spell out the folder, as in `ep1/{shot}_v{version}.{frame}`. |
| A note after the version, as in `intro_v2_final`, is a layer. | Excuse a layer with `x`, or pass over the note with a pattern's `*`. |
| Files that are left out, such as `motion_v.012` or a link to a folder, make no version incomplete. | Look at `o`. Give `--pattern`, or scan the linked folder. |
| A preview can be a version: a v2 of JPEGs is complete after a v1 of EXRs. | End a pattern with `.exr`. |
| If over half of a layer's files are tiny and together, they aren't marked as small. | Check a few sizes yourself. |
| An overwrite that died after its first frame looks like a repair, so nothing is marked as old. | Check the render's log. |
| Repairing a layer's two lowest frames looks like an overwrite that died, so the rest are marked as old. | The version is still complete. Use `p`, which leaves old frames out. |
| A row for `beauty` doesn't match twins such as `beauty.exr` and `beauty.jpg`, so all its frames are missing. | Write the name that the open shot shows. |
| If `intro,logo` finds twins, they're named as `logo.exr` and `logo.jpg` are, and `logo` is missing. A row for `logo.exr` doesn't find them by itself. | Move the spare ones out of FOLDER. Or keep the row, add one for `logo.exr`, and excuse `logo`. |
| Only FILE's own name is checked for an image's extension. A link is followed. | Don't give a link to a render as the sheet. |
| The list and an open shot's heading cut a long list of frames short, with `…`. | Press `n`, which has them all. |

## What's proved
These hold for every call that returns. Each ends with where its proof stops.

- **The scan.** The program changes no file. Only the sheet's reader opens one, and never under a
  name with an image's extension. The rest only lists folders and looks up sizes and dates. Each plain
  file that it finds is listed with its own size and date, or named as hidden. That the reader is given
  FILE, which extensions are images', what's hidden, a link's size and folders that can't be read are
  only tested.
- **Guessed names.** The frame is never a number straight after the word `v`, or one after `ver` or
  `version` and any separators. Nor is it one after `v` and a separator, unless that has four digits
  or more, and one of these holds: the name ends as `motion_v.0012` does, the number ends a name below
  a folder such as `v2`, or no other unlabeled number is a word by itself. The 2 of `1.2`, a repeat of
  a folder's name and a number before a labeled version don't count as one. The proof covers only a
  version's first number, and the 2 of `v1.2` can be taken for the frame (see Limits). Cutting the
  name from its path, choosing among its other numbers, finding a frame at all, and reading the shot,
  version and layer are only tested.
- **Patterns.** The frame and the version's label come from where `{frame}` and `{version}` lie when
  the pattern is laid over the path. The frame is never straight after `v`, or after `ver` or
  `version`, unless the pattern spells that out. Reading the pattern, finding a fit, choosing
  among several, as after `v_` or at a minus sign, and naming the shot by its folders are only tested.
- **Sequences.** A listed file whose name can be read is in exactly one sequence, with its own
  frame, size and date, under the version that was read. Any other is among those left out. A
  version's layer holds one sequence: its paths differ only in their frames, and those of one sign
  are padded alike. It's under the shot and the layer that were read, and nothing but versions and
  their separators is cut from those names, as in `render_v3/intro_v3`. So shots whose names differ in
  more are never joined, except by a row, as below. A name with nothing left is `.` or "main", and a
  layer's may go on after a `.` or a `~`, to tell twins apart. Which versions are cut, that files which
  belong together aren't split up, which negative frames go with which others, and matching a layer
  from one version or scan to the next are only tested.
- **Layers that a row finds.** With no pattern, the `main` of a shot that a row spells goes under the
  shot and the layer of such a row, and keeps its version. Nothing else is moved, and under a pattern
  nothing is. Which row gets it if two spell the shot, which twin keeps the plain name, and that the
  files which aren't moved have exactly the names they'd have with no sheet are only tested.
- **What's required.** Off the sheet, that's each layer of any of the shot's versions, unless it's
  excused. A given range is used as it is, and a guessed one runs exactly from the lowest to the highest
  file of those layers. That `--range`, `f` and `x` reach the right shot is only tested.
- **The sheet.** A `frames` field that's accepted stands for exactly the frames that it spells, and no
  row that was read is lost or overruled by a later one. Every shot on the sheet is among the shots, with
  a version of its due number. Its layers need exactly what the sheet asks, unless they're excused, and
  each such frame is a nonempty file of the version that's reported on, or is in `p`. The list's word
  is "not started" exactly when the newest version has no file, and such a shot counts as having
  problems. Cutting the CSV into rows and fields, reading a version, what's refused, that nothing is
  added to the rows, the labels of versions with no file, "not on sheet", and that the latest good sheet
  is the one in use are only tested.
- **Complete.** A version is complete exactly when every required layer has a nonempty file for
  every frame that it needs. The screen's word is "complete" only then, and otherwise "to render" or
  "not started". The counts, "suspect", and drawing each word beside the right version are only tested.
- **One frame.** A shot whose guessed range is one frame counts as having problems, and the list's
  word for it is never "complete". That `!` lists those shots, the advice in an open shot and the
  reports' warning are only tested.
- **Faults.** A sequence's missing, empty, small and old frames are exactly those that NOTES.md
  defines. No file is suspect unless another is over twice its size, or over an hour newer. The
  strips that show them are only tested.
- **Reports.** A printed range, stepped or not, expands to exactly the frames that it stands for. `p`
  has a row for each required layer with a gap, holding exactly its gaps, and `P` adds exactly the
  suspects among the frames that it needs. `n` has the label of each shot's newest complete version,
  or "none". `s` has each of the shot's frames, and only under the label of the newest version that has
  every required hold and that frame in each layer that needs it, or "none". `o` has all that was left
  out. Cutting the printed text at line breaks and tabs gives back those rows, apart from a field with
  a character that's unsafe to print. That v10 is newer than v2b, which shots and frames are printed
  with a step, which shots and version a key reports on, the report's page and writing it out are only
  tested.

## What's tested
Beside the examples, a plain model of two shots is compared with the screen and the printed reports,
through real keys, given ranges, excused layers, new scans, a pattern, changing sheets and layers that
only a row can find. A script types into the built program over forty thousand files, with and without
a sheet of 500 rows, and over as many again whose 500 layers are all found by their rows.

## What's checked as it runs
It isn't proved that the program never panics. Indexes, arithmetic and the order of a range's ends
are checked at run time wherever the compiler couldn't prove them safe.
