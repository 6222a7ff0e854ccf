# solids
Union, intersection and difference of closed polygon solids, with every resulting face traced to the face it came from.
