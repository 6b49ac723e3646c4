# Notes

## Open questions
- SPEC.md gives no numbers for the wind. The ones in use are rules of thumb, and nobody has
  calibrated them against a real station. Are there surveyed drifts to fit them to?
- SPEC.md forbids blocking an exit or a route only in a *suggested* position. A layout that the
  technician writes is refused for it too, since a container on a door would otherwise win a
  comparison by leaving nothing to dig. Should such a layout run with a warning instead?

## Rules that must always hold
1. No snow appears or vanishes. All that fell or blew in is lying, airborne or carried off the map.
2. Digging only moves snow elsewhere, and leaves every marked place open.
3. Every layout places each container exactly once, on the map, and not on another or on a building.
4. No container blocks an exit or a vehicle route, whether by standing on it or by walling it in.
5. A suggestion never needs more digging than the layout that it started from.
6. The wind never takes snow that has hardened, and old drifts give shelter as buildings do.
