# axislabels
Decides whether an axis's category names should be wrapped, staggered, tilted or thinned.
