// Nudges the corners of hand-traced buildings toward right angles and straight walls.
