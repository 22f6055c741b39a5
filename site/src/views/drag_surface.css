.surface { user-select: none; touch-action: none; cursor: grab }
.surface.held { cursor: grabbing }
