.outcome { overflow-wrap: anywhere }
