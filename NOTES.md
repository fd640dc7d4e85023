# Notes

## Open questions
- **Is a hinge between two faces in one plane a fold?** The spec marks every fold as a ridge or a valley, and this is neither. It's listed apart, as a flat join, so that nobody scores a crease across a flat side.
- **May faces touch?** Yes, or a flat region could never stay in one piece. Touching is judged up to rounding: two shapes may cross by a millionth of the smaller one's size.
- **When does a new piece start?** A face that doesn't fit is left for later, and the piece goes on growing across its other edges. The next piece starts once nothing more fits.

## Rules that must always hold
1. Every face of my shape is in the pattern exactly once.
2. Each face has its true shape and size, and isn't mirrored.
3. No two faces or tabs in a piece overlap.
4. Every piece fits on my sheet, tabs included.
5. Each seam number is on exactly two edges, which meet in my shape, and at most one of them has a tab.
6. An edge that I asked to have cut is never a fold.
7. Folding each ridge and valley as it's marked gives my shape.
