.saved-points { max-width: 36rem }
