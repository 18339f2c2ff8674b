# frames

A full-screen terminal browser for folders of rendered animation frames.
