// Recovers a railway's straights, arcs and transitions from surveyed points on its centerline.
