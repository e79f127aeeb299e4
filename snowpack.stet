// Converts stake snow depths to water equivalent, using the densities from dated snow pits.

pub module

must be proved
must not panic
must terminate

part water
