input { touch-action: pan-y pinch-zoom }
