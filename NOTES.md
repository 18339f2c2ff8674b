# Notes

## Rules that must always hold
1. A printed range, stepped or not, expands to exactly the frames that it stands for.
2. A version number is never taken for a frame number, if the name tells them apart.
3. A version is complete only if each layer that I haven't excused has a nonempty file of its own for
   every frame that it needs.
4. The ranges to render again leave out no missing or empty frame, and hold no good one. That covers
   whatever the sheet asks of a layer that I haven't excused, even if that shot, version or layer never
   started.
5. The version that's offered, for a shot or a stretch, is the newest that has all of it.
6. Two shots or sequences never fill each other's gaps, and no file is left out without a word.
7. My renders are never opened or changed. Only the sheet is opened, and no file is changed.
8. A shot with a guessed range of one frame is always among those with problems.
9. A warning, a small file or an old one never changes which version is complete, or the rows of `p`.
10. Shots are never joined if their names differ in more than versions, their separators, and whether
    they begin by repeating their folders' names. So `title/end_v1` and `title/title_end_v2` are one
    shot, and `title/end_title_v3` is another. The exception is that a row of the sheet takes the layer
    `main` of a shot that it spells, if that shot has no row of its own for `main`.

## Other rules
These are the ones that neither SPEC.md nor README.md gives.

### Frames and versions in a name
- The frame is the last number that ends the name or is padded to four digits, or failing that, the
  last that's a word by itself. One or two digits on the end of a word, as in `mask2`, count only as
  that second choice. A resolution or a repeat of a folder's name is never the frame.
- A padded number after the word `frame`, or after a version and a dot, rules out any of one or two
  digits, as in `frame0001_v1.2` and `a_v3.1001.light_01`.
- A frame has up to 18 digits, and is negative after `.-` or `_-`. A plus sign is no part of it.
- A version is a number after `v`, `ver` or `version`, or one after `v` and one separator that isn't
  the frame. They rise as v2, v2b, v2.1, v10, whatever the files' dates. Files with none are the oldest
  version, "unversioned".
- Four or more digits that end a name after `v` and a separator are the frame anywhere below a folder
  that's only a version, with its number straight after its label: `v2`, but not `v_0002` or
  `promo_v2`. FOLDER's own name isn't looked at.
- A version's folder overrules the names of the files in it, if they repeat any words before its
  version, as in `v4/intro_v3` or `intro_v4/intro_depth_v3`. A project's folder doesn't: that's one
  such as `promo_v2` above a shot's code, or above a folder such as `v7`.

### Shots and layers
- A shot's name ends at a code such as `sh010` or `shot_20`, or else at the version or at a usual
  pass such as `beauty` (see src/naming.stet). The rest is the layer, or "main".
- A second version in a path, as in `render_v3/intro_v3`, is cut from the shot's or layer's name if
  it always equals the files' own. With just one version, it stays unless the shorter name is in use.
- A folder's name is cut from the names below it. If that would join two shots, one that had it after a
  word of its own is named in full, with a `~` if that name is in use too. Layers below a version's
  folder that differ so are named as twins. A folder's name after a shot's code or version, or a pass's
  folder, tells nothing apart.
- Sequences that differ in folder, spelling, format or padding are separate layers. If a version has
  such twins, every version names them by format or else by path, as in `beauty.jpg` or
  `beauty~proxy/a_v*.*.exr`. Either `-001` or `-0001` can go with `0000`, but not both.

### Patterns
- Each field takes as much as it can, from the left, but never the frame's minus sign. `{version}` takes
  `1.4k` whole. Files that don't match are left out.
- The folders above a pattern are compared with `{shot}` and `{layer}` exactly, capitals included.
- `{frame}` takes a number after `v` and a separator only if the pattern fits in no other way. After a
  `*`, it can take the 2 of `v1.2`.
- A final `.*` takes a version along with the extension, if the name shows that the frame is before it, as
  in `a.1001.v1.2` or `a.1001.v.0003` under `{shot}.{frame}.*`.

### Gaps and suspects
- Off the sheet, every frame of the range is required, so a render on twos shows gaps.
- A frame that a layer doesn't need is never its gap or its suspect. Its file still counts among
  those that the others are compared with.
- "To render" counts a frame's number once, however many layers lack it. A missing hold is one frame.
- A file is small if it's under half the median of the 25 around it, or a tenth of its layer's median.
- A file is old if it's over an hour older than both neighbors, or predates its layer's last render:
  the latest run of files, with no pause over an hour, that wrote its two lowest frames, or at least a
  fifth of its files, and two. Empty files take no part in this.

### The screen and the keys
- A cell of a strip shows the worst of its frames: missing, then empty, small and old. With no
  needed frame it's blank. A hold's state fills its strip, and counts in every cell of the list's.
- `not started` means no file at all in the newest version, not even an empty one or another layer's.
- A shot on the sheet never says `one frame only`. One that's off it says that, and not `not on sheet`.
- `p` and `P` are about each listed shot's newest version, or the selected version of an open shot.
- A lone frame has neither neighbor in the printed set. Runs are found upward, each as long as
  possible. Any of a shot's rows turns steps on, even an excused layer's or `x1`, on the screen as in
  reports.
- What `f` and `x` set lasts through a new scan, but isn't saved. A shot or a layer whose name changes
  in a scan starts afresh, and so does a shot that takes another's name. A row that's only respelled,
  as its files come or go, keeps what was set. A range from `--range` or `f` holds again if its shot
  leaves the sheet.
- One layer always stays required, so if only excused ones are left, in the files or on the sheet,
  they're all required again.
- At `r`, the sheet and the scan fail separately: whichever could be read is used. Neither failure
  changes the exit code.

### Reading the sheet
- Rows are numbered as a spreadsheet does: blank ones count, and line breaks inside quotes don't. The
  first that isn't blank names the columns. Only the four known names can't be repeated.
- A row with nothing in those four columns is blank. The fields that a short row lacks are blank. Text
  past the last column is broken CSV, since it may be frames that lost their quotes.
- Ranges may overlap, come in any order and have spaces around their commas. `hold` and `x` are in
  lower case. Only a range takes a step, so `5x2` is refused. The limit of 100,000 adds up a row's
  stepped ranges as they're written, even with `x1`.
- A version has its label, as in a name: `v4`, `V004`, `ver 4`, `v4.1b` or `v1.4k`, but not `4`. One
  row's is due for the whole shot, and the first spelling is the one listed. It takes its place by its
  number, so if the files have a higher one, that's still the newest.

### Matching rows to files
- A row spells the names that shots have with no sheet, once repeated versions are cut. So files move
  only once, and no version is cut from the row's layer.
- A row takes a shot's `main` with any twins, such as `main.jpg`. The shot's own row is a twin's if its
  layer is `main.` and an image's extension, or begins `main~`, whether or not there's such a twin.
- Files that a row takes never rename a layer or relabel a version that the shot already had.
- A shot's rows all go to one spelling of its name: their own if any files have it, even ones that a row
  finds, or else the first in the scan. So do a layer's. Files in another spelling stay off the sheet,
  and a name with no file is spelled as its row is.
- Rows that spell one shot in two ways are joined where its files are. If they repeat a layer or differ
  in version, the inexact ones stay a shot of their own.

### Files
- Hidden files, files that aren't images and links to folders are left out, and `o` lists them.
- A link to a file has that file's size and date. One that's broken counts as empty.
- If anything couldn't be read, the screen says so, a report is still printed, and the exit code is 1.
