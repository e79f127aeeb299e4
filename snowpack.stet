// Converts stake snow depths to water equivalent, using the densities from dated snow pits.

pub module

import time { Date, days_between }

must be proved
must not panic
must terminate

part water, pit, choice
