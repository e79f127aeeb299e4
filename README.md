# snowpack

A Stet package that converts stake snow depths to water equivalent, using the densities from dated snow pits.
