hgroup, .rounds a { overflow-wrap: anywhere }
