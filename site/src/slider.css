input { width: 100%; touch-action: pan-y pinch-zoom }
