// The page's colors that the pictures use too. style.css has them under the same names.
pub const night = "#0d0b24"
pub const panel = "#151233"
pub const ink = "#f4efff"
