# Canopy Crane Quiet Time

An HTTP service that books a rainforest research crane, and keeps each visit from disturbing other studies.
