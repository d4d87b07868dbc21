// Makes up regions, so that a stage can be tested apart from those before it.

import ../geometry/planes { Point }
import ../stages/clouds { Cloud }
import ../stages/regions { Label, Regions, moments_of }

// Returns a cloud of all the parts' points, and a region for each part.
pub fn proposed(parts: [List<Point>]) -> (Cloud, Regions) {
  cloud = Cloud(parts.flatten(), 16, 0.01)
  var regions = Regions { labels: List<Label?>.filled(cloud.size(), none), planes: [] }, at = 0
  for label, part in parts {
    sites = cloud.site_of[at..at + part.size]
    for site in sites { regions.labels[site] = Label(label) }
    regions.planes.push((moments_of(cloud, sites).fit() else panic("a part has no plane")).plane)
    at += part.size
  }

  (cloud, regions)
}
