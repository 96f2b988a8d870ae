Elena wrote every Sunday for the whole of the voyage in [[sea]], and I have kept every page.
