// Writes the Set-Cookie headers that bring a browser's cookies to a desired state.

pub module
