// Writes the Set-Cookie headers that bring a browser's cookies to a desired state.

pub module

import ./src/declaration

// A cookie's name and attributes, which have been checked. Make one with `Cookie.declare`.
pub type Cookie = declaration.Cookie

// A cookie's scope, lifetime and protections.
pub type Attributes = declaration.Attributes
pub type Lifetime = declaration.Lifetime
pub type SameSite = declaration.SameSite

// Why `Cookie.declare` refused a cookie.
pub type DeclarationError = declaration.DeclarationError
