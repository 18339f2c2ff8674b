# Notes

## Open questions
- **Which frames are required?** Names don't say. A shot needs every frame from the lowest to the
  highest that any of its versions has, until the user gives a range. So if every version stops
  short at the same frame, only a given range reveals it. The screen says when a range is a guess.
- **Is "every layer" the version's or the shot's?** The shot's: a layer that any version has is
  required of them all, since a layer that never started leaves no file. The user can excuse one.

## Rules that must always hold
1. A printed range expands to exactly the frames that it stands for.
2. A version number is never taken for a frame number, if the name tells them apart.
3. A version is complete only if every layer has a nonempty file for every required frame.
4. The ranges to render again leave out no missing or empty frame, and hold no good one.
5. The version that's offered, for a shot or a stretch, is the newest that has all of it.
6. Two sequences never fill each other's gaps, and no file is left out without a word.
7. My renders are never opened or changed.
