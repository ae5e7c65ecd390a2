// Directs one robot that carries wafer racks through timed baths.

import ./line/layout

pub type Layout = layout.Layout
