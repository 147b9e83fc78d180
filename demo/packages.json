{
  "packages": [
    { "name": "core" },
    { "name": "parser", "dependencies": ["core"] },
    { "name": "yaml", "dependencies": ["parser"] },
    { "name": "markdown", "dependencies": ["parser"] },
    { "name": "getopts", "dependencies": ["core"] },
    { "name": "site-maker", "dependencies": ["yaml", "markdown", "getopts"] },
    { "name": "floats" },
    { "name": "graphics", "dependencies": ["core", "floats"], "room": "1M" },
    { "name": "simd" },
    { "name": "sockets", "dependencies": ["core"] },
    { "name": "gopher", "dependencies": ["sockets"] },
    { "name": "gopher-client", "dependencies": ["gopher"] },
    { "name": "browser", "dependencies": ["graphics", "sockets"] }
  ]
}
