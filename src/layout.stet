// Where the containers stand. A Layout can only be made here, so every one obeys the rules, whether
// it was read from a file or suggested.
import ./geometry { Rect }
import ./layout_rules { is_legal, never_closes_last_gap }
import ./site { Site }
import ./spot { Spot, footprint, footprints_of }

// `spots` is in the order of the site's containers.
pub type Layout { pub readonly site: read Site, pub readonly spots: List<Spot> }
  claim is_legal(@site, @spots)
  claim never_closes_last_gap(@site, @spots)

pub fn Layout.new(site: Site, take spots: List<Spot>) -> Layout {
  require spots.size == site.containers.size
  claim succeeds == is_legal(site, old spots)
  claim if succeeds { identical(result.site, site) and result.spots == old spots }

  layout_rules.check(site, spots)
  Layout { site, spots }
}

pub fn Layout.footprints(self) -> List<Rect> {
  // The wind and the maps get the same rectangles that the rules were checked on.
  claim result.size == @spots.size
  claim every i, spot in @spots { result[i] == footprint(@site.containers[i], spot) }

  footprints_of(@site, @spots)
}
