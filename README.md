# frames

This program tells you what's left to render after an overnight render, and which version you can
deliver. It's a full-screen terminal browser for folders of numbered image files, and it's made for a
motion designer with tens of thousands of them and a deadline.

It looks only at the files' names, sizes and dates, and never opens or changes a render. From those it
groups the files into shots, versions and layers. It shows which frames are missing, empty, unusually
small or older than their neighbors, and it prints the ranges to render again. An open shot looks like
this:

     sh010
     Newest complete version: v002   Frames 1001-1120, guessed from the files
                                     ▏1001   ▏1022   ▏1043   ▏1065   ▏1086   ▏1107
     v003            14 to render    ━━━━━━━━━━━━━━━━━━  ━━━━━━━━  ━━━━━━━━━━━━━━━
       beauty        7 to render     ▇▇▇▇▇▇▇▇▇▇▇▇▇▇▇▇▇▇▇▇▇▇▇▇▇▇▇×××▇▇▇▇▇▇▇▇▇▇▇▇▇▇▇
       depth         7 to render     ▇▇▇▇▇▇▇▇▇▇▇▇▇▇▇▇▇0000▇▇▇▇▇▇▇▇▇▇▇▇▇▇▇▇▇▇▇▇▇▇▇▇
       matte         7 suspect       ▇▇▇▇▇▇▇▇▇▇▇▇▇▒▒▒▇▇▇▇▇▇▇▇▇▇▇▇▇▇▇▇▇▇▇▇▇▇▇▇▇▇▇▇▇
       trees         7 suspect       ▇▇▇▇▇▇▇▇▇▇▇▇▇▇▂▂▂▂▇▇▇▇▇▇▇▇▇▇▇▇▇▇▇▇▇▇▇▇▇▇▇▇▇▇▇
     v002            complete                         ━━━━      ━━━

     ▇ good  × missing  0 empty  ▂ small  ▒ old  ━ take from this version

## From a folder to the ranges to render again
Run these commands in a terminal, from the top of this project. They build the program, and make two
versions of a shot. The second lacks two frames, and has another that's empty.

    stet build
    mkdir -p tmp/demo
    for frame in 1001 1002 1003 1004 1005 1006; do
      echo pixels > tmp/demo/intro_v1.$frame.exr
      echo pixels > tmp/demo/intro_v2.$frame.exr
    done
    rm tmp/demo/intro_v2.1002.exr tmp/demo/intro_v2.1003.exr
    : > tmp/demo/intro_v2.1005.exr
    tmp/main tmp/demo

The list has one shot, `intro`, and says that its v2 has `3 to render`. Press `p` to see those frames,
and then Enter to quit and print them. The fields are the shot, the version, the layer and the frames,
with tabs between them:

    intro	v2	main	1002-1003,1005

Run `tmp/main tmp/demo` again, and press `n` and then Enter. That prints the newest version that's
complete:

    intro	v1	1001-1006

## Keys
| Key | What it does |
|-|-|
| ↑ ↓, Enter, Esc | Move, open a shot, go back |
| `/` `!` | Filter by name, or to the shots with problems |
| `p` `P` | Ranges to render again: the missing and empty frames, or the small and old ones too |
| `n` `s` | The newest complete version, or the version for each stretch |
| `f` `x` | In a shot: set its required frames, or excuse the selected layer |
| `o` `r` `?` `q` | List the files left out, scan and read the sheet again, list the keys, quit |

An excuse ends for good at the first scan in which the shot has no layer of that name, in its files or
on the sheet.

A report covers the open shot, or all that are listed. It's shown first, and Enter then quits and
prints it. To keep it in a file, start the program as in `tmp/main renders > again.txt`.

## Options
The program is run as `tmp/main FOLDER`, and it scans everything below FOLDER. Three options tell it
what the files can't:

    tmp/main renders --range 1001-1100
    tmp/main renders --pattern '{shot}_{layer}_v{version}.{frame}'
    tmp/main renders --sheet shots.csv

### The frames that a shot needs
With no range or sheet, a shot needs every frame from the lowest to the highest that any version has.
If that's a single frame, its render may have died or its names been misread. The list then says
`one frame only` in place of `complete`, and `!` lists the shot. `p`, `P`, `n` and `s` count such
shots, on their page and on standard error. A range from `--range` or `f` ends the warning.

### How names are read
Without `--pattern`, names are guessed, which suits layouts such as `sh010/v003/trees/1001.exr`,
`sh010_trees_v003.1001.exr` and `intro_v2_depth_0007.png`. A size or a rate after a version's dot is
read as if `_` stood for that dot, so `intro_v01.1920x1080` is a layer of v01. That's a word of digits
and then `x` and digits, `k`, `p` or `fps`, in any capitals.

A pattern is matched against the end of each path. A final `.*` stands for just the file's extension
if the name fits that way, and otherwise for more, as in `.final.exr`. A pattern needs `{frame}`, and
may have `{shot}`, `{version}`, `{layer}`, `*` and slashes. `{version}` is just the number and takes no
`v`, so write `v{version}` for a name such as `intro_v2`. The pattern in `--help` suits only names
without a `v`.

The folders above the match begin the shot's name, as in `ep1/sh010`. They stop before the first that
contains the `{shot}`, is the `{layer}`, or is only a version, such as `v003`. With no `{shot}` they're
the whole name, or else it's `.`. To leave out a folder such as `take2` or a date, match it with `*/`.

### The shot sheet
Files can't say what was meant to be rendered, but `--sheet FILE` can. FILE is a spreadsheet saved as
CSV, with commas, in UTF-8.

    shot,layer,frames,version,notes
    sh010,,1001-1120,v4,new logo
    sh010,bg,hold 1001,,
    sh020,beauty,1001-1099x2,,on twos
    sh030,,"1001-1040,1060-1080",,trimmed
    intro,logo,1001-1010,,finds intro_logo_v2.1001.exr

Row 1 names the columns, in any order and capitals. Other columns, blank rows and spaces around
fields are ignored.

| Column | What it holds |
|-|-|
| `shot` | The shot, as `p` spells it. With no file and no due version, it has the one version `-`. |
| `frames` | Frames and ranges joined by commas, where `1-6x2` is 1, 3 and 5. Or a hold, such as `hold 1001`: one frame that's shown throughout the shot. |
| `layer`, optional | The layer that needs those frames, even if it has no file. A blank stands for each of the shot's layers that no row names, or failing that, for `main` if no row names it. Any other layer says `not on sheet`, and isn't required. |
| `version`, optional | The version that's due, such as `v4`. If the shot has none of that number, it's listed with everything missing. |

By its name alone, `intro_logo_v2.1001.exr` is the layer `main` of a shot `intro_logo`. The row for
`intro` and `logo` makes it that layer of `intro`, in v2. A row finds the `main` of each shot that's
spelled as its own shot, then one `_`, `-`, `.`, space or `/`, then its layer. Any other layer,
such as the `depth` of `intro_logo_depth_v2`, stays where it is. A row with a blank layer finds nothing
in this way, and nor does any row under `--pattern`. A shot keeps its `main` if it has a row of its own
whose layer is blank, `main` or a twin's name such as `main.exr`. No other row finds those files.

Names have to match exactly, capitals included, except in how the same characters are composed: `é` may
be one character, or `e` and a combining accent. An exact match comes first, and reports use the files'
spelling. Files that are spelled in both ways stay apart.

Where the newest version has no file, the list says `not started`, and `!` lists the shot. A shot off
the sheet is judged by its files, but the list says `not on sheet` in place of `complete`.

The frames that `n` and `s` print are all that a shot's required layers need. Held ones count only if
all those layers are holds. If a shot's rows use a step, three or more successive lone frames that are
equally spaced print as `1003-1007x2`.

The sheet outranks `--range` and `f`, and `x` still excuses its layers. To change anything else, edit
the sheet and press `r`. If that fails, the earlier sheet stays, and the screen says why.

At the start, these exit with 1, giving the reason and any row's number on standard error:
- an unreadable sheet, broken CSV, or a missing or repeated column;
- a blank shot, a bad version, two different versions for a shot, or the same shot and layer twice;
- blank, bad or backward frames, a step of 0, or over 100,000 stepped frames in one row;
- a FILE with an image's extension, which isn't opened.

## Limits
Names, sizes and dates can't settle everything. Read the first group before you rely on an answer.

### Unfinished work can pass as complete
**Frames or layers that are never asked for**

| Limit | What to do |
|-|-|
| If every version stops short at the same frame, so does the guessed range. | Give `--range` or `--sheet`, or press `f`. |
| Files that are left out, such as `motion_v.012` or a link to a folder, make no version incomplete. | Look at `o`. Give `--pattern`, or scan the linked folder. |
| A preview can be a version: a v2 of JPEGs is complete after a v1 of EXRs. | End a pattern with `.exr`. |
| An excuse goes by the layer's name. It passes to new files if they replace the old ones between two scans, or if the sheet names the layer. | Press `x` again. |

**Damaged frames that aren't marked**

| Limit | What to do |
|-|-|
| If over half of a layer's files are tiny and together, they aren't marked as small. | Check a few sizes yourself. |
| An overwrite that died after its first frame looks like a repair, so nothing is marked as old. | Check the render's log. |

**Names that are misread, or shots that are joined**

| Limit | What to do |
|-|-|
| A short number that ends a name is the frame, so `intro_v1_1001_1.png` and `intro_v1_1001_2.png` are the frames 1 and 2. | Give `--pattern '{shot}_v{version}_{frame}_{layer}'`. |
| Each name is read alone, and some read both ways. The last number is the frame in `intro_0001_v1.2`, `intro_0001_fog_v.0003` and the still `intro_v_0003`, but the version in `shot_0010_motion_v_0012`. | Give `--pattern`. |
| Below a folder such as `v003`, four or more digits that end a name after `v_` are the frame, even in `v003/intro_1001_v_0003`. | Give `--pattern '{shot}_{frame}_v_{version}'`. |
| Without a pattern, `v1.2k` and `v1.2p` are always v1 with a size. Any other number after the dot is part of the version, so `v1.1080i` is a version, and `v1.29.97fps` is v1.29. | Give `--pattern`, or put `_` before the size or the rate. |
| The words `f`, `frame`, `image` and `img` are dropped just before the frame. So `intro_v2_frame` is a newer version of `intro_v1`, `scene_f` and `scene` are one shot, and the row `sh010,cam_f` doesn't find `sh010_v1_cam_f`. | Give `--pattern`, which keeps those words. |
| A name may begin with its folders' names, or be made of them, so `title/end_v1`, `title/title_end_v2` and `title/end/end_title_v3` are one shot. | Give `--pattern`. |
| A project's folder gives the version in `promo_v2/promo_intro_v7` and `v8_engine/intro_v7`. | Scan from inside that folder. |
| A folder that ends in a pass's word gives the layer. So `project_alpha/intro_v1` is the layer `alpha` of `project/intro`, and `golden_mask/sh010_v1` is joined with `golden_shadow/sh010_v1`. | Give `--pattern '{shot}_v{version}.{frame}'`. |
| Under a pattern, the folders from a stop onward don't tell shots apart. So `v1/ep1/sh010_v1` and `v2/ep2/sh010_v2` are one shot, and so are `intro_en/intro_v1` and `intro_de/intro_v2`. A folder can also contain the shot's name by chance, as in `ep101/10_v1` and `ep102/10_v2`. | Spell out one folder at a time, as in `ep1/{shot}_v{version}.{frame}`. Or name the shot after its folder, with `{shot}/*_v{version}.{frame}`. |
| A final `.*` doesn't pass over a number after the frame, if the name fits without that. Under `{shot}_v{version}.{frame}.*`, `intro_v1.1001.2.exr` is frame 2 of v1.1001. | End the pattern with `.*.exr`. |

**A sheet that checks less than it seems to**

| Limit | What to do |
|-|-|
| A column that's nearly named right, such as `versions` or `layers`, is ignored. | Name the columns `shot`, `frames`, `layer` and `version`. |
| Frames that lost their quotes can fall into the next column. Under `shot,frames,notes`, the row `intro,1001-1010,1020-1030` asks only for 1001-1010. | Quote the frames. If `frames` is the last column, such a row is refused. |
| If the sheet fails at `r`, the screen says so only until the next key. The report, standard error and the exit code don't say that the earlier sheet was used. | Read the message after `r`, or start the program again. |
| Beside `intro_logo_v1`, `intro_v1_logo` stays `logo`, even if it's only a preview. The first is its twin, such as `logo.exr`, and the row `intro,logo` doesn't check that twin, so its gaps aren't in `p`. | Add a row with the name that the open shot shows. |

**A report that covers less than it seems to**

| Limit | What to do |
|-|-|
| `{version}` takes no `v`, so the pattern in `--help` suits only names without one. It leaves out every `sh010_beauty_v003.1001.exr`, and `p` then prints nothing and exits with 0. | Write `v{version}`, and look at `o`. |
| A report doesn't say what the filter leaves out. If no shot passes, `p` says that there's nothing to render again. | Press Esc in the list to clear the filter. |
| The list and `n` don't show that a complete shot has an excused layer. | Open the shot. |
| In an open shot, `r` can move the selection to an older version if a layer has gone. `p` is then about that version, and an empty report doesn't name it. | Check the selected row, or press `p` in the list. |

### Finished work can be asked for again
**Names and folders**

| Limit | What to do |
|-|-|
| A layer that any version has is required of them all. | Excuse it with `x`, or name the others on a sheet. |
| A note after the version, as in `intro_v2_final`, is a layer. | Excuse a layer with `x`, or pass over the note with a pattern's `*`. |
| A layer can be asked for again when its name is reordered. `intro/v1/fog_intro_v1` and `intro/v2/intro_fog_v2` are two layers, so each version lacks one and neither is complete. | Keep the words in one order, or excuse the old layer with `x`. |
| Below a version's folder, episodes become layers. `v1/ep1/sh010_v1` and `v1/ep2/sh010_v1` are one shot, whose layers `ep1` and `ep2` each need the other's frames. Rows for `ep1/sh010` and `ep2/sh010` find nothing. | Scan from inside `v1`, or take one episode at a time with `--pattern 'ep1/{shot}_v{version}.{frame}'`. |
| Below a version's folder, shots with no code become layers too. `v1/intro_v1`, `v1/outro_v1` and `v2/intro_v2` are one shot named `.`, whose v2 lacks `outro`. Rows for `intro` and `outro` find nothing. | Give `--pattern '{shot}_v{version}.{frame}'`. |
| One stray copy spoils a shot. `intro_v2_1004 2.png` is frame 2 of a layer `1004`, so the guessed range starts at 2. | Remove the copy, excuse that layer, or give `--pattern`. |
| A frame that's joined to a number is read with it. `sh0100001.png` and `sh0200001.png` are far-apart frames of one shot `sh`, and `intro_v20001.png` is left out. | Rename the files with a separator before the frame, since a pattern can't cut a number either. |

**Dates and links**

| Limit | What to do |
|-|-|
| Repairing a layer's two lowest frames looks like an overwrite that died, so the rest are marked as old. | The version is still complete. Use `p`, which leaves old frames out. |
| A render that pauses for over an hour looks like an overwrite too, so `P` asks for the frames from before the pause. | Use `p`. |
| A link that leads out of FOLDER counts as empty and is reported as unreadable, even if it comes back in, as `../renders/a.1001.exr` does. Standard error gets a note about package.stet, and `o` lists such a link to a folder twice. | Scan a folder that holds both the link and its target. The note needs no action. |

**Rows that don't find their files**

| Limit | What to do |
|-|-|
| A row for `beauty` doesn't match twins such as `beauty.exr` and `beauty.jpg`, so all its frames are missing. | Write the name that the open shot shows. |
| If `intro,logo` finds twins, they're named as `logo.exr` and `logo.jpg` are, and `logo` is missing. One old preview does that in every version. A row for `logo.exr` doesn't find them by itself. | Move the spare ones out of FOLDER. Or keep the row, add one for `logo.exr`, and excuse `logo`. |
| If two rows spell one name, as `a,b_c` and `a_b,c` do, the one with the longer shot gets the files. The other's frames are missing. | Name the other's files as `a_v1_b_c` is. |
| `promo_v2.4k/intro_v7` is listed as `promo_v2_4k/intro`, since a folder's size is read as a file's is. | Write the name that the list shows. |
| Alone, `title/end_title` is listed as `title/end`. Beside `title/title_end` it's `title/end_title`, and a row for `title/end` goes to the other. | Write the name that the list shows. |

### The screen, the sheet's file and speed
| Limit | What to do |
|-|-|
| The list and an open shot's heading cut a long list of frames short, with `…`. | Press `n`, which has them all. |
| The list cuts off a version's label if it's long, and longer than the oldest version's. After `version_9`, both `version_10` and `version_11` show as `version_…`. | Open the shot, or press `n`. |
| On a screen of 80 columns, an open shot cuts layers' names to 13 cells. So `light_group_key` and `light_group_fill` look alike, and so do twins that are named by path. | Widen the terminal, or select a layer to see its files' path. `p` prints names in full. |
| The filter doesn't match an accent that's composed the other way. | Type a part of the name that has none. |
| Only FILE's own name is checked for an image's extension. A link is followed. | Don't give a link to a render as the sheet. |
| Some unlikely inputs take tens of seconds: `s` over 40,000 versions of one shot, a shot with hundreds of sequences that each need 100,000 stepped frames, or 40,000 long names that don't match a pattern with several `*`. | Scan a smaller folder, or use fewer `*`. |

## What's proved, and what's only tested
A rule that's proved has been checked by the compiler for every possible input. One that's only tested
has been tried on examples and on random inputs.

In short, the answers are proved to follow from how the names were read:
- A printed range stands for exactly the frames that it should.
- A version counts as complete exactly when each required layer has a nonempty file for every frame
  that it needs, and the version that's offered is the newest such one.
- The ranges from `p` have every missing or empty frame of those layers, and no other frame.
- Every file that the scan lists is either in one sequence or named as left out.
- A number that's labeled as a version, as in `v3`, isn't taken for the frame, unless your pattern says
  that it is one.
- No file is ever changed.

Two large jobs are only tested:
- **Reading a name.** Which shot, version and layer a name stands for is only tested, and so is finding
  its frame at all. So a misread name can still join two shots, or make a version look complete. The
  known cases are under Limits.
- **The keys and the screen.** That covers which shots and version a key acts on, that `--range`, `f`,
  `x` and `r` take effect as they should, the counts, strips and warnings, drawing each word in its
  place, and writing a report out.

It also isn't proved that the program never stops with an error. Indexes, arithmetic and the order of a
range's ends are checked as it runs, wherever the compiler couldn't prove them safe.

### Each proved rule
These hold whenever the program gives an answer. Each ends with anything else that its proof leaves out.

- **The scan.** The program changes no file. Only the sheet's reader opens one, and never under a
  name with an image's extension. Each plain file that the scan finds is listed with its own size and
  date, or named as hidden. Only tested: that the reader is given FILE, which extensions are images',
  what's hidden, a link's size, and folders that can't be read.
- **Guessed frames.** A version's number, as in `v3`, `ver 3` or `version_3`, is never taken for the
  frame. Nor is a number after `v` and a separator, as in `v_3`, with one exception. If it has four
  digits or more, it can be the frame:
  - in a name that ends as `motion_v.0012` does;
  - at the end of a name below a folder such as `v2`;
  - or if no other unlabeled number is a word by itself. The 2 of `1.2`, a repeat of a folder's name
    and a number before a labeled version don't count.

  This covers only a version's first number, so the 2 of `v1.2` can be taken for the frame. Only tested:
  cutting the name from its path, and choosing among its other numbers.
- **Patterns.** The frame and the version's label come from where the pattern has `{frame}` and
  `{version}`. A number as in `v3`, `ver 3` or `version_3` is never the frame, unless the pattern spells
  out that label. Only tested: reading the pattern, and choosing among several ways that it fits.
- **Sequences.** Each listed file is either among those left out, or in exactly one sequence, with its
  own frame, size and date. A version's layer holds one sequence: its paths differ only in their frames,
  and frames of one sign are padded alike. Only tested: that files which belong together aren't split
  up, and which negative frames go with which others.
- **Grouping.** A sequence goes under the shot, version and layer that were read, unless a row finds it.
  Nothing is then cut from those names but versions and their separators, as in `render_v3/intro_v3`.
  A shot may be named in full, as `title/end_title` is, with `~` after it. A layer's name may get an
  ending after `.` or `~`. Only tested: which versions are cut, which shots are named in full, the label
  that a version is shown with, and that only twins get an ending. So it's only tested that two shots
  stay apart, and that a layer matches its row on the sheet, or itself in another version or scan.
- **Layers that a row finds.** With no pattern, the `main` of a shot that a row spells goes under that
  row's shot, is named after the row's layer, and keeps its version. That never happens to a shot with
  its own row for `main`, for a twin or with a blank layer. Nothing else is moved, and under a pattern
  nothing is. Only tested: which names are twins', that it gets no ending and so counts for the row,
  which row gets it if two spell the shot, and that other files have exactly the names they'd have with
  no sheet.
- **What's required.** Off the sheet, each layer of any of the shot's versions is required, unless it's
  excused. A given range is used as it is. A guessed one runs from the lowest to the highest file of
  those layers. A shot holds no excuse for a layer that's in neither its files nor its rows. Only
  tested: which shot and layer a choice goes to after a new scan.
- **The sheet.** A `frames` field that's accepted stands for exactly the frames that it spells. No row
  that was read is lost, or overruled by a later one. Every shot on the sheet is among the shots, with
  the version that's due. Its layers need exactly what the sheet asks, unless they're excused. Each such
  frame is either a nonempty file of the version that's reported on, or in `p`. Only tested: reading the
  CSV's rows, columns and versions, what's refused, and that nothing is added to the rows.
- **Accents.** Spelling the sheet as the files are loses no row and adds none, and changes a name only in
  how its characters are composed. A shot still uses a step just if its rows did, and its due version is
  still spelled as one of them spelled it. The rules above are about the sheet as it's then spelled. Only
  tested: that a row does take the files' spelling, that an exact match comes first, and that the due
  version is shown as it's spelled.
- **Complete.** A version is complete exactly when every required layer has a nonempty file for every
  frame that it needs. An incomplete one says "to render" or "not started", and never "complete".
- **Problems.** A shot counts as having problems if its newest version is incomplete or has no file, or
  if its guessed range is one frame. The list never calls such a shot "complete", and says "not started"
  exactly when the newest version has no file. Only tested: the words "suspect", "one frame only" and
  "not on sheet".
- **Faults.** A sequence's missing, empty, small and old frames are exactly those that NOTES.md
  defines. No file is suspect unless another is over twice its size, or over an hour newer.
- **Reports.** A printed range, stepped or not, expands to exactly the frames that it stands for.
  - `p` has exactly the gaps of each required layer. `P` adds exactly the suspects among the frames that
    the layer needs.
  - `n` has each shot's newest complete version, or "none".
  - `s` has each of the shot's frames under the newest version that can supply it, or "none". A version
    can if it has every required hold, and that frame in each layer that needs it.
  - `o` has all that was left out.
  - Cutting the printed text at line breaks and tabs gives back the rows, apart from a field with a
    character that's unsafe to print.

  Only tested: that v10 is newer than v2b, and which frames are printed with a step.

### The tests
Beside the examples, a plain model of two shots is compared with the screen and the printed reports,
through real keys, given ranges, excused layers, new scans, a pattern, changing sheets and layers that
only a row can find. A script types into the built program over forty thousand files, with and without
a sheet of 500 rows or a pattern, and over as many again whose 500 layers are all found by their rows,
with and without accents. Drawn cases check sizes after a version's dot, each way to end a pattern, names
that repeat their folder's, and sheets whose accents are composed in several ways.

To check it all, run `stet prove --thorough` and then `stet test --thorough --scripts`.
