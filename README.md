# twocolor

Fits full-color animation to a screen with one bit per pixel and two colors per cell.
