import ../line/layout { Millis }

// The caller's choices about how to plan.
pub data Policy {
  // Soaks are planned to end this long before their upper limits, where their lower limits allow,
  // to leave room for late moves. A larger margin admits fewer racks.
  margin: Millis,
  // How many dead ends one search may try. A lower limit answers sooner, but may keep a rack
  // waiting or rescue one when there was no need. It never makes an unsafe admission.
  search_limit: u32,
}

export const usual_search_limit: u32 = 2000
