hgroup, .champions, .rounds a { overflow-wrap: anywhere }
