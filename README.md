# fur
Grows thousands of hairs or grass blades from a few guide curves.
