# Notes

## Open questions about the spec
- **What moves the valves?** The spec names no hardware. The server is the authority on which valves are open: it logs each movement, and tells a station when it closes one. A station has to take a lost connection to mean that its valves are closed.
- **Whose word makes a cylinder oxygen-clean?** A station's, when it registers the cylinder, unless staff have withdrawn the mark. Only staff can undo a withdrawal.
- **How can a cylinder never pass its rating, when readings come only now and then?** The server doesn't wait for a reading that shows it. It closes the valve at the moment when a fill at the limit would reach the rating.

## Rules that must always hold
1. Gas richer than 40% oxygen never flows into a cylinder that isn't marked oxygen-clean.
2. By the time staff are told that a clean mark is withdrawn, any rich-gas valve onto that cylinder is closed.
3. A reading that has risen faster than the limit closes the cylinder's valve.
4. No cylinder is open to two banks at once.
5. No cylinder is filled past its rated pressure.
6. No valve stays open for a station that has gone silent or gone away.
