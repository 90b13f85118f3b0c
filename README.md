# hinted

A Stet package that groups items by their distances, under a person's hints about which items belong
together and which don't.
