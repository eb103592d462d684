# Lessons From Past Bids

An HTTP service that keeps public bid results beside one builder's own cost estimates, and shows the chance of winning at each markup.
