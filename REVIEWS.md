# Reviews

## 2027-01-08, of af39041
Below, `#` stands for the frames 1001 to 1010, files are nonempty and alike in size and date, and
printed fields are shown with spaces for tabs. Everything was seen in the built program, on a terminal.

### What was tried
- The ticket's cases, and rows that meet twins, version folders, holds, accents, `x` and `r`. All seven
  cases came out right.
- Over 30 odd or broken sheets, links, names that aren't UTF-8, dates from 1901 to 2445, a folder or a
  sheet that's replaced while in use, and screens from 1x1 to 200x500.
- Tens of thousands of random names, with and without a sheet or a pattern. Nothing panicked.
- 40,000 files as one sequence, or as that many shots, layers or rows: each answered in under 2 s. Only
  unlikely inputs were slow: `s` took 20 s over 40,000 versions of one shot, each with a different
  frame, and five keys took 13 s in a shot with 400 sequences that each need 100,000 stepped frames.
- Not tried: a folder that can't be read.

### Bugs, worst first
**1. Two shots are joined if their names hold their folder's name in different places.**
- Input: `title/title_end_v1.#.exr` without 1004, and `title/end_title_v2.#.exr`. No options.
- Right: two shots, with 1004 to render in the first, as when the same files are in no folder. NOTES.md's
  rules 6 and 10 say that two sequences never fill each other's gaps, and that shots whose names differ
  in more than versions are never joined.
- Seen: one shot, `title/end`, which says `complete`. `p` prints nothing, `!` lists nothing, and `n`
  prints `title/end v2 1001-1010`. With the gap in `end_title_v2` instead, `s` prints
  `title/end v1 1004`, which is the other shot's frame.

**2. A resolution after a version and a dot is read as part of the version.**
- Input: `intro_v01.1080x1080.#.exr` without 1004, and `intro_v01.1920x1080.#.exr`. No options.
- Right: `p` prints `intro v01 1080x1080 1004` and `n` prints `intro none 1001-1010`, as they do with
  `_` for that dot. There's only a v01, and one of its layers lacks a frame (rules 3, 4 and 6).
- Seen: two versions, `v01.1080` and `v01.1920`, of one layer `x1080`. `p` prints nothing, `!` lists
  nothing, and `n` prints `intro v01.1920 1001-1010`.
- It also asks for good frames: with `intro_v01.1920x1080` and `intro_v01.3840x2160` both whole, `p`
  prints `intro v01.3840 x1080 1001-1010`. And a gap in `intro_v1.25fps` is hidden by `intro_v1.30fps`,
  which is read as `v1.30`.

### For the owner to decide
These could be meant, but could hurt. The first five can pass unfinished work without a warning.
1. **A preview can stand in for the layer that a row finds.** Take the row `intro,logo,1001-1010`,
   `intro_v1_logo.#.jpg`, and `intro_logo_v1.#.exr` without 1004. `p` prints nothing and `!` lists
   nothing. This is NOTES.md's third open question.
2. **`f`, `frame`, `image` and `img` are dropped from a name just before its frame**, which no page says.
   After `intro_v1.#.exr`, a lone `intro_v2_frame.#.exr` makes v2 complete, even under the row
   `intro,main`. `scene_f_#.png` and `scene_#.png` are one shot. And the row `sh010,cam_f` doesn't find
   `sh010_v1_cam_f.#.exr`, though `cam_e` works.
3. **A short number that ends a name is the frame.** `intro_v1_#_1.png` and `intro_v1_#_2.png`, both
   without 1004, are complete over the frames 1-2. That's two frames, so `one frame only` doesn't show.
4. **Frames that lost their quotes can fall into another column.** Under `shot,frames,notes`, the row
   `intro,1001-1010,1020-1030` asks only for 1001-1010. So it does if the third column has no name.
5. **A sheet that fails at `r` is reported only until the next key.** The report's page, standard error
   and the exit code don't say that the answer comes from the earlier sheet.
6. **One old preview hides a found layer in every version.** With the row `intro,logo,1001-1010`,
   `intro_logo_v1` as EXRs and JPEGs, and `intro_logo_v2` as EXRs alone, `p` asks for all of v2's `logo`.
   README.md's way around it works.
7. **NOTES.md's other two open questions** each make `p` ask for a whole layer whose files are there:
   `a,b_c` beside `a_b,c`, and `intro,logo` beside a row for `intro_logo`.
8. **A render that pauses for over an hour looks like an overwrite.** If 1006-1010 were written two hours
   after 1001-1005, `P` asks for 1001-1005.
9. **A link out of FOLDER** puts a note about package.stet on standard error, which a user can't act on.
   If it's to a folder, `o` lists it twice. A link that comes back in, as `../renders/a.1001.exr` does,
   counts as empty too.

README.md's limits that were tried are as it says. These still pass unfinished work without a warning:
every version stopping short, a newer version of JPEGs, a layer that's left out, a layer that's mostly
tiny, an overwrite that died after one frame, and shots that differ only past a pattern's stop. The last
has an everyday form: under `{shot}_v{version}.{frame}`, `intro_de/intro_v2` hides a gap in
`intro_en/intro_v1`.
