// Takes a wider look where sites are too crowded for their nearest neighbors to show the surface.
//
// There a neighborhood is a lump of noise, a stretch of one scan line or a clump of repeated
// measurements. Its direction is wrong, and its links may not leave the line or the clump. The
// thinned cloud has neither fault, but it blurs small faces and bridges narrow gaps. So it's only
// used where growth found nothing that's plainly a face.
//
// An anchor and the sites that it stands for are a *pool*.

import parallel
import ../geometry/fitting { Fit }
import ../geometry/planes { Plane }
import ./clouds { Bundle, Cloud, Site, Surface, Thinned, WideNeighbors }
import ./growing
import ./plain_faces
import ./regions { Regions, Tolerance, moments_of }
import ./scan_lines

// A wide neighborhood has to be this many distance tolerances wide, as a standard deviation, or the
// noise could decide its direction.
const least_view_width = 0.8

// An anchor that's more distance tolerances than this from the surface is in the noise's fringe.
const max_anchor_offset = 0.67

// The sites of some pools, by their anchors.
type Pools = Map<Site, List<Site>>

// What an anchor's wide neighborhood looks like. It has no fit if it's too narrow. It has `flanks`
// if it's on a scan line of the thinned cloud, though there may be none to link it to.
data View { anchor: Site, others: List<Site>, fit: Fit?, flanks: List<Site>? = none }

// Gives the blurred pools wide links and better surfaces, and grows their sites into new regions.
pub fn regrow(
  edit cloud: Cloud,
  tolerance: Tolerance,
  neighbor_count: Int,
  min_size: Int,
  edit regions: Regions,
) {
  if not cloud.is_crowded.has(true) { return }

  faces = plain_faces.among(cloud, tolerance, min_size, regions)
  is_blurred = blurred_anchors(cloud, tolerance, faces)
  if not is_blurred.has(true) { return }

  thinned = cloud.thinned()
  var neighborhoods = thinned.wide_neighbors(is_blurred, neighbor_count)
  plain_faces.keep_gaps(cloud, faces, edit neighborhoods)
  var all = views_of(cloud, tolerance, neighborhoods)
  look_across_lines(cloud, thinned, tolerance, neighbor_count, edit all)
  views = beside_a_face(cloud, tolerance, all)
  if views.is_empty() { return }

  pools = pools_of(cloud, views.map(view => view.anchor))
  free_pools(edit cloud, pools, faces, edit regions)
  widen(edit cloud, tolerance, views, pools)
  growing.grow_free_sites(cloud, tolerance, edit regions)
}

// Returns, for each site, whether it's the anchor of a crowded site with a narrow neighborhood
// that's away from the plain faces. That leaves out lone stray points, and those faces' outliers
// and rims.
fn blurred_anchors(cloud: Cloud, tolerance: Tolerance, faces: Regions) -> List<Bool> {
  is_in_doubt = parallel.filled_by(cloud.size(), site => {
    linked = cloud.linked_to(site)
    cloud.is_crowded[site]
      and faces.labels[site] is none
      and not (cloud.surfaces[site] is some(known) and known.width >= tolerance.distance)
      and 2 * linked.count(other => faces.labels[other] is none) > linked.size
  })

  var is_blurred = List.filled(cloud.size(), false)
  for site, anchor in cloud.anchor_of {
    if is_in_doubt[site] { is_blurred[anchor] = true }
  }

  is_blurred
}

fn pools_of(cloud: Cloud, anchors: [Site]) -> Pools {
  var is_wanted = List.filled(cloud.size(), false), pools = Pools()
  for anchor in anchors { is_wanted[anchor] = true }
  for site, anchor in cloud.anchor_of {
    if is_wanted[anchor] { pools.get_or_insert(anchor, []).push(Site(site)) }
  }

  pools
}

fn views_of(cloud: Cloud, tolerance: Tolerance, neighborhoods: [WideNeighbors]) -> List<View> {
  pools = pools_of(cloud, neighborhoods.flat_map(each => each.others + [each.anchor]))
  moments = Map.of_pairs(pools.map((anchor, sites) => (anchor, moments_of(cloud, sites))))
  parallel.map(neighborhoods, each => {
    var pooled = moments[each.anchor]
    for other in each.others { pooled = pooled.joined(moments[other]) }

    // A fit to all of the pools' sites averages out the noise. But if a spot or a line has nearly
    // all of those, the anchors alone show the direction better.
    fits = [pooled.fit(), clouds.fit_around(cloud.positions, each.anchor, each.others)]
    flattest = fits
      .filter_map(fit => fit)
      .filter(fit => fit.width > least_view_width * tolerance.distance)
      .min_by(fit => fit.thickness / fit.width)
    fit = flattest.map(fit => Fit { ..fit, plane: Plane { ..fit.plane, origin: pooled.mean } })
    View { anchor: each.anchor, others: each.others, fit }
  })
}

// Lines that are very fine, or measured many times, have steps too short to reach each other. They
// have ordinary steps once they're thinned.
fn look_across_lines(
  cloud: Cloud,
  thinned: Thinned,
  tolerance: Tolerance,
  neighbor_count: Int,
  edit views: [View],
) {
  // That takes a search of the whole thinned cloud, which most scans can be spared.
  has_lines = views.any(view => {
    nearest = view.others.first_items(scan_lines.short_run)
    scan_lines.are_in_a_row(cloud.positions, view.anchor, nearest, tolerance.distance)
  })

  if not has_lines { return }

  lines = Map.of(thinned.line_sites(neighbor_count, tolerance.distance), each => (each.site, each))
  for edit view in views {
    line = lines.get(view.anchor) else continue
    view.fit = if line.flanks.is_empty() { none } else { line.fit else view.fit }
    view.flanks = line.flanks
  }
}

// Returns the views that show a face or a line, or are next to one that does, as along its edges.
// Elsewhere there's only clutter, or a part that's too small to be seen in the thinned cloud.
fn beside_a_face(cloud: Cloud, tolerance: Tolerance, views: [View]) -> List<View> {
  var is_beside = List.filled(cloud.size(), false)
  for view in views {
    shows_a_face = view.fit is some(fit)
      and fit.thickness <= tolerance.distance
      and fit.width > 2.0 * fit.thickness
    if shows_a_face or view.flanks is not none {
      is_beside[view.anchor] = true
      for other in view.others { is_beside[other] = true }
    }
  }

  views.filter(view => is_beside[view.anchor])
}

// Takes the pools' sites out of all regions but the plain faces. A region that's mostly in the
// pools was made of noise, so it's freed whole, and its sites next to the pools lose their surfaces
// too.
fn free_pools(edit cloud: Cloud, pools: Pools, faces: Regions, edit regions: Regions) {
  is_pooled = cloud.anchor_of.map(anchor => pools.has(anchor))
  for sites in regions.members() {
    if sites.any(site => faces.labels[site] is not none) { continue }

    pooled = sites.filter(site => is_pooled[site])
    for site in if 2 * pooled.size > sites.size { sites } else { pooled } {
      regions.labels[site] = none
      if cloud.linked_to(site).any(other => is_pooled[other]) { cloud.set_surface(site, none) }
    }
  }
}

// Only the anchors in the middle of the noise get a surface. So regions spread from those and take
// the other sites, and the fringe of the noise can't grow into a layer of its own.
fn widen(edit cloud: Cloud, tolerance: Tolerance, views: [View], pools: Pools) {
  cloud.add_line_links(views.filter_map(view => some(Bundle {
    from: pools[view.anchor],
    to: try view.flanks,
  })))

  var bundles = List<Bundle>()
  for view in views {
    for site in pools[view.anchor] { cloud.set_surface(site, none) }
    if view.fit is some(fit)
        and fit.plane.distance_to(cloud.positions[view.anchor])
          <= max_anchor_offset * tolerance.distance {
      cloud.set_surface(view.anchor, Surface.of(fit))
    }

    rest = pools[view.anchor].filter(site => site != view.anchor)
    bundles.push(Bundle { from: [view.anchor], to: view.others })
    bundles.push(Bundle { from: rest, to: view.others + [view.anchor] })
  }

  cloud.add_links(bundles)
}
