# Reviews
Of the bugs below, only the second review's 3 and 4 are still open. The first review's question 1 and
the first half of its 7 are now limits in README.md, and the rest of 7 is mended.

## 2027-01-08, of af39041
Below, `#` stands for the frames 1001 to 1010, files are nonempty and alike in size and date, and
printed fields are shown with spaces for tabs. Everything was seen in the built program, on a terminal.

### What was tried
- The ticket's cases, and rows that meet twins, version folders, holds, accents, `x` and `r`. All seven
  cases came out right.
- Over 30 odd or broken sheets, links, names that aren't UTF-8, dates from 1901 to 2445, a folder or a
  sheet that's replaced while in use, and screens from 1x1 to 200x500.
- Tens of thousands of random names, with and without a sheet or a pattern. Nothing panicked.
- 40,000 files as one sequence, or as that many shots, layers or rows: each answered in under 2 s. Only
  unlikely inputs were slow: `s` took 20 s over 40,000 versions of one shot, each with a different
  frame, and five keys took 13 s in a shot with 400 sequences that each need 100,000 stepped frames.
- Not tried: a folder that can't be read.

### Bugs, worst first
**1. Two shots are joined if their names hold their folder's name in different places.**
- Input: `title/title_end_v1.#.exr` without 1004, and `title/end_title_v2.#.exr`. No options.
- Right: two shots, with 1004 to render in the first, as when the same files are in no folder. NOTES.md's
  rules 6 and 10 say that two sequences never fill each other's gaps, and that shots whose names differ
  in more than versions are never joined.
- Seen: one shot, `title/end`, which says `complete`. `p` prints nothing, `!` lists nothing, and `n`
  prints `title/end v2 1001-1010`. With the gap in `end_title_v2` instead, `s` prints
  `title/end v1 1004`, which is the other shot's frame.

**2. A resolution after a version and a dot is read as part of the version.**
- Input: `intro_v01.1080x1080.#.exr` without 1004, and `intro_v01.1920x1080.#.exr`. No options.
- Right: `p` prints `intro v01 1080x1080 1004` and `n` prints `intro none 1001-1010`, as they do with
  `_` for that dot. There's only a v01, and one of its layers lacks a frame (rules 3, 4 and 6).
- Seen: two versions, `v01.1080` and `v01.1920`, of one layer `x1080`. `p` prints nothing, `!` lists
  nothing, and `n` prints `intro v01.1920 1001-1010`.
- It also asks for good frames: with `intro_v01.1920x1080` and `intro_v01.3840x2160` both whole, `p`
  prints `intro v01.3840 x1080 1001-1010`. And a gap in `intro_v1.25fps` is hidden by `intro_v1.30fps`,
  which is read as `v1.30`.

### For the owner to decide
These could be meant, but could hurt. The first five can pass unfinished work without a warning.
1. **A preview can stand in for the layer that a row finds.** Take the row `intro,logo,1001-1010`,
   `intro_v1_logo.#.jpg`, and `intro_logo_v1.#.exr` without 1004. `p` prints nothing and `!` lists
   nothing. This is NOTES.md's third open question.
2. **`f`, `frame`, `image` and `img` are dropped from a name just before its frame**, which no page says.
   After `intro_v1.#.exr`, a lone `intro_v2_frame.#.exr` makes v2 complete, even under the row
   `intro,main`. `scene_f_#.png` and `scene_#.png` are one shot. And the row `sh010,cam_f` doesn't find
   `sh010_v1_cam_f.#.exr`, though `cam_e` works.
3. **A short number that ends a name is the frame.** `intro_v1_#_1.png` and `intro_v1_#_2.png`, both
   without 1004, are complete over the frames 1-2. That's two frames, so `one frame only` doesn't show.
4. **Frames that lost their quotes can fall into another column.** Under `shot,frames,notes`, the row
   `intro,1001-1010,1020-1030` asks only for 1001-1010. So it does if the third column has no name.
5. **A sheet that fails at `r` is reported only until the next key.** The report's page, standard error
   and the exit code don't say that the answer comes from the earlier sheet.
6. **One old preview hides a found layer in every version.** With the row `intro,logo,1001-1010`,
   `intro_logo_v1` as EXRs and JPEGs, and `intro_logo_v2` as EXRs alone, `p` asks for all of v2's `logo`.
   README.md's way around it works.
7. **NOTES.md's other two open questions** each make `p` ask for a whole layer whose files are there:
   `a,b_c` beside `a_b,c`, and `intro,logo` beside a row for `intro_logo`.
8. **A render that pauses for over an hour looks like an overwrite.** If 1006-1010 were written two hours
   after 1001-1005, `P` asks for 1001-1005.
9. **A link out of FOLDER** puts a note about package.stet on standard error, which a user can't act on.
   If it's to a folder, `o` lists it twice. A link that comes back in, as `../renders/a.1001.exr` does,
   counts as empty too.

README.md's limits that were tried are as it says. These still pass unfinished work without a warning:
every version stopping short, a newer version of JPEGs, a layer that's left out, a layer that's mostly
tiny, an overwrite that died after one frame, and shots that differ only past a pattern's stop. The last
has an everyday form: under `{shot}_v{version}.{frame}`, `intro_de/intro_v2` hides a gap in
`intro_en/intro_v1`.

## 2027-01-08, a second review, of b037542
The code is as in the review above, and so is the notation. Its findings aren't repeated here.

### What was tried
- Keys in sequence: `x`, `f`, the filter and the selection across several scans, pasted and non-ASCII
  filters, long labels, and scrolling through a report's row that's taller than the screen.
- About 20 patterns, including the one in `--help` and several of README.md's ways around its limits.
- About 60 layouts: versions above episodes, projects inside projects, renderers' own names and copies.
- A folder whose path is too long to read, a link to itself, hard and absolute links inside FOLDER, a
  FOLDER or a sheet whose link is repointed, scans while files come and go, signals, a full disk under
  the report, the widest `--range`, and dates from 1601 to past 9999. All came out right.
- 40,000 long names under eight patterns. Seven took about 3 s or less. One with three `*` and three
  fields, which matched nothing, took 27 s.
- Not tried: a folder that's refused for its permissions, since the review ran as root.

### Bugs, worst first
**1. An excuse outlives its layer's name, and passes to files that were never excused.**
- Input: start with `sh010_beauty_v1.#.exr` and a preview, `sh010_depth_v1.#.jpg`. Open the shot, press
  `x` on `depth`, and go back. Add `sh010_depth_v1.#.exr` without 1004, and press `r`. Now `p` rightly
  shows `sh010 v1 depth.exr 1004`. Delete the JPEGs, and press `r` again.
- Right: `p` prints `sh010 v1 depth 1004`. The EXRs were required a moment ago, and NOTES.md says that
  a layer whose name changes in a scan starts afresh.
- Seen: the EXRs are excused. The list says `complete`, `p` prints nothing, `!` lists nothing, and `n`
  shows `sh010 v1 1001-1010`.

**2. A pattern that ends in `.*`, for any extension, takes a version's second number for the frame.**
- Input: `intro_v1.1.#.exr` and `intro_v1.2.#.exr`, both without 1004, under
  `--pattern '{shot}_v{version}.{frame}.*'`.
- Right: `p` prints `intro v1.2 main 1004` and `n` prints `intro none 1001-1010`, as they do when the
  pattern ends in `.exr`. NOTES.md says that each field takes as much as it can, from the left, and see
  its rule 2. Its exception is for a `*` before `{frame}`.
- Seen: `p` prints nothing and `n` prints `intro v1 1-2`, with no warning. Likewise `intro.01.#.exr` and
  `intro.02.#.exr`, both without 1004, are complete over 1-2 under `{shot}.{frame}.*`.

**3. Two episodes' shots are joined if the version's folder is above the episode's.**
- Input: `v1/ep1/sh010_v1.#.exr`, and `v1/ep2/sh010_v1` with the frames 1001 to 1020. No options.
- Right: two complete shots, as without the folder `v1`, or as `v1/ep1_sh010_v1` and `v1/ep2_sh010_v1`
  are. NOTES.md says that a shot's name ends at its code and the rest is the layer, and see its rule 10.
  README.md gives such a limit only under a pattern.
- Seen: one shot, `sh010`, with the layers `ep1` and `ep2`. `p` prints `sh010 v1 ep1 1011-1020`, which
  that shot never had, and `n` prints `sh010 none 1001-1020`. It's the same if the files are named
  `ep1_sh010_v1` and `ep2_sh010_v1`. On a sheet, `ep1/sh010` and `ep2/sh010` have every frame missing.

**4. The list cuts off a version's number if its label is longer than the oldest one's.**
- Input: `intro_version_9.#.exr`, `intro_version_10.#.exr`, and `intro_version_11.#.exr` without 1004, on
  a screen of 200 columns.
- Right: `version_10` under Complete and `version_11` under Newest version. There's room for both.
- Seen: both say `version_…`. After a `v1`, `v20270108` shows as `v202701…`.

### For the owner to decide
These could be meant, but could hurt. The first five can pass unfinished work without a warning.
1. **The pattern in `--help` doesn't fit README.md's names.** It's `{shot}_{layer}_{version}.{frame}`,
   and `{version}` takes no `v`, so every `sh010_beauty_v003.#.exr` is left out. The list says "There
   are no numbered images here", and `p` prints nothing and exits with 0.
2. **`r` can move the selection to an older version.** With `beauty` and `depth` in v1 and v2, select
   v2's `depth`, delete all the `depth` files and press `r`. Now v1 is selected, so `p` says "There's
   nothing to render again", though v2's `beauty` lacks a frame. Its page doesn't name the version.
3. **A report doesn't say what it leaves out.** With a filter that matches no shot, `p` says "There's
   nothing to render again". And the list and `n` don't show that a complete shot has an excused layer.
4. **A sheet's column that's nearly named right is ignored.** Under `shot,frames,versions,layers`, the
   row `intro,1001-1010,v2,depth` is satisfied by `intro_v1.#.exr`.
5. **A pattern stops at a folder that holds the shot's name by chance.** Under
   `{shot}_v{version}.{frame}`, `ep101/10_v1` and `ep102/10_v2` are one shot, and a gap in the first is
   hidden.
6. **Shots with no code become layers below a version's folder.** `v1/intro_v1`, `v1/outro_v1` and
   `v2/intro_v2` are one shot named `.`, and `p` asks for all of v2's `outro`. Rows for `intro` and
   `outro` find none of them.
7. **A folder that ends in a pass's word gives the layer**, even above a shot's code. So
   `project_alpha/intro_v1` is the layer `alpha` of `project/intro`, and `golden_mask/sh010_v1` is joined
   with `golden_shadow/sh010_v1`.
8. **One stray copy spoils a whole shot.** Beside a whole `intro_v2_#.png`, `intro_v2_1004 2.png` makes
   `p` ask for 2-1000 of `main`, and for 3-1010 of a layer `1004`.
9. **A frame that's joined to a number is read with it.** `sh0100001.png` and `sh0200001.png` are frames
   of one shot `sh`, with about 100,000 missing between them. `intro_v20001.png` is left out.
10. **An open shot cuts layers' names to 13 cells on a screen of 80.** `light_group_key` and
    `light_group_fill` then look alike. So do twins that are named by path, though README.md says to
    write on the sheet the name that the open shot shows.
