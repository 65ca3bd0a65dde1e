{
  "entry": "portal.app:create_app",
  "blanks": {
    "form": "<kind:name>",
    "kinds": { "string": "text", "int": "number", "path": "catch_all" }
  },
  "apps": ["Portal"],
  "sections": {
    "Section": { "prefix": { "position": 0, "keyword": "prefix" } }
  },
  "mounts": {
    "mount": { "prefix": { "position": 1, "keyword": "under" } }
  },
  "routes": {
    "page": { "methods": { "keyword": "methods" } },
    "form": { "default_methods": ["POST"] }
  },
  "redirects": {
    "redirect": { "status": { "position": 1, "keyword": "code" } }
  },
  "exclude": ["tests"],
  "templates": [".html"],
  "served_elsewhere": ["/static"]
}
