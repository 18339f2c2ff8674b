# frames

A full-screen terminal browser for folders of rendered frames. From names, sizes and dates alone, it
folds numbered images into shots, versions and layers, and shows their gaps, their suspect frames
and which version can supply each stretch.

     sh010
     Newest complete version: v002   Frames 1001-1120, guessed from the files
                                     ▏1001   ▏1022   ▏1043   ▏1065   ▏1086   ▏1107
     v003            14 to render    ━━━━━━━━━━━━━━━━━━  ━━━━━━━━  ━━━━━━━━━━━━━━━
       beauty        7 to render     ▇▇▇▇▇▇▇▇▇▇▇▇▇▇▇▇▇▇▇▇▇▇▇▇▇▇▇×××▇▇▇▇▇▇▇▇▇▇▇▇▇▇▇
       depth         7 to render     ▇▇▇▇▇▇▇▇▇▇▇▇▇▇▇▇▇0000▇▇▇▇▇▇▇▇▇▇▇▇▇▇▇▇▇▇▇▇▇▇▇▇
       matte         7 suspect       ▇▇▇▇▇▇▇▇▇▇▇▇▇▒▒▒▇▇▇▇▇▇▇▇▇▇▇▇▇▇▇▇▇▇▇▇▇▇▇▇▇▇▇▇▇
       trees         7 suspect       ▇▇▇▇▇▇▇▇▇▇▇▇▇▇▂▂▂▂▇▇▇▇▇▇▇▇▇▇▇▇▇▇▇▇▇▇▇▇▇▇▇▇▇▇▇
     v002            complete                         ━━━━      ━━━

     ▇ good  × missing  0 empty  ▂ small  ▒ old  ━ take from this version

## Running it

    stet build
    tmp/main renders
    tmp/main renders --range 1001-1100 > again.txt
    tmp/main renders --pattern '{shot}_{layer}_v{version}.{frame}'

Without `--range`, a shot needs every frame from the lowest to the highest that any version has.

Without `--pattern`, names are guessed, which suits layouts such as `sh010/v003/trees/1001.exr`,
`sh010_trees_v003.1001.exr` and `intro_v2_depth_0007.png`. A pattern is matched against the end of
each path. It needs `{frame}`, and may have `{shot}`, `{version}`, `{layer}`, `*` and slashes.

| Key | What it does |
|-|-|
| ↑ ↓, Enter, Esc | Move, open a shot, go back |
| `/` `!` | Filter by name, or to the shots with problems |
| `p` `P` | Ranges to render again: the missing and empty frames, or the small and old ones too |
| `n` `s` | The newest complete version, or the version for each stretch |
| `f` `x` | In a shot: set its required frames, or excuse the selected layer |
| `o` `r` `?` `q` | List the files left out, scan again, list the keys, quit |

A report covers the open shot, or all that are listed. It's shown first, and Enter then quits and
prints it, with tabs between the fields: `sh010  v003  beauty  1001,1074-1080`.

## What's proved
- A printed range expands to exactly the frames that it stands for.
- The ranges that `p` works out for a layer are exactly its required frames that have no nonempty
  file. Those of `P` include them all.
- A version is complete exactly when every required layer has a nonempty file for every required
  frame. Each layer of any of the shot's versions is required, unless it's excused.
- The newest complete version is found if there is one, and each frame is supplied by the newest
  version that has it in every required layer.
- When names are guessed, a number straight after the word `v`, `ver` or `version` is never taken
  for the frame. Nor is one after `ver` or `version` and a separator.
- The program only lists folders and looks up sizes and dates. It opens and changes no render.

## What's only tested
Finding the right frame among a name's other numbers, reading versions, `--pattern`, grouping files
into shots and layers with none lost, guessing the range, picking small and old files, assembling a
report's lines, and the screen with its strips and counts. The way from names to reports is compared
with a plain model, and a script types into the built program over forty thousand files.
