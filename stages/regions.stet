// Regions are patches in the making. They hold sites, and may still break the rules for a patch.

import ../geometry/fitting { Fit, Moments }
import ../geometry/planes { Plane, Point }
import ./clouds { Cloud, LinkKind, Site, Surface }

pub type Tolerance { pub readonly distance: F64, sine_squared: F64 }

pub fn Tolerance.new(distance: F64, angle_degrees: F64) -> Tolerance {
  Tolerance { distance, sine_squared: angle_degrees.to_radians().sin().powi(2) }
}

// Whether two unit normals are within the angle of each other, ignoring which side they point to.
pub fn Tolerance.agree(self, a: Point, b: Point) -> Bool {
  a.cross(b).length_squared() <= @sine_squared
}

pub fn Tolerance.is_near(self, plane: Plane, point: Point) -> Bool {
  plane.distance_to(point) <= @distance
}

// Whether the surface at a site faces the same way as a plane. A region only spreads from sites
// where it does, which is what stops it at an edge.
pub fn Tolerance.is_aligned(self, plane: Plane, surface: Surface?) -> Bool {
  surface is some(known) and @agree(plane.normal, known.normal)
}

// An index into a Regions' planes.
pub type Label = u32

// `labels` says which region each site is in, if any.
pub data Regions { labels: List<Label?>, planes: List<Plane> }

pub fn moments_of(cloud: Cloud, sites: [Site]) -> Moments {
  Moments.of(sites, site => cloud.positions[site])
}

// One spot can have so many of a face's sites that together they look like a lump. The anchors show
// the face's real shape, provided that they spread well beyond the noise.
pub fn is_flat_when_thinned(
  cloud: Cloud,
  sites: [Site],
  plane: Plane,
  distance_tolerance: F64,
) -> Bool {
  anchors = moments_of(cloud, sites.filter(site => cloud.is_anchor(site)))
  fit = anchors.fit() else return false
  Fit { ..fit, thickness: anchors.mean_square_from(plane).sqrt() }.is_flat()
    and fit.width > 2.0 * distance_tolerance
}

// Whether two regions' planes are within 45 degrees. That's far more than the angle tolerance,
// since on a rough face a site's surface, or a piece that grew on the rim, may be well tilted.
pub fn Regions.face_the_same_way(self, a: Label, b: Label) -> Bool {
  @planes[a].normal.dot(@planes[b].normal).powi(2) > 0.5
}

// Returns the sites of each region.
pub fn Regions.members(self) -> List<List<Site>> {
  var members = List.filled(@planes.size, List<Site>())
  for site, label in @labels {
    if label is some(region) { members[region].push(Site(site)) }
  }

  members
}

// A link from a site of one region to a site of another, whose label is higher.
pub data Contact { labels: (Label, Label), sites: (Site, Site), kind: LinkKind }

// Returns every link between two regions, once.
pub fn Regions.contacts(self, cloud: Cloud) -> List<Contact> {
  var found = List<Contact>()
  for site, label in @labels {
    own = label else continue
    for place, other in cloud.linked_to(site) {
      if @labels[other] is some(theirs) and theirs > own {
        kind = cloud.kind_of_link(site, place)
        found.push(Contact { labels: (own, theirs), sites: (Site(site), other), kind })
      }
    }
  }

  found
}
