{
  "survey": ["office"],
  "jobs": [
    {"name": "maps", "source": "office/maps", "destination": "nas/nightly", "exclude": ["lidar/"]},
    {"name": "old-gis", "source": "office/gis/stands", "destination": "backup/stands"},
    {"name": "plots", "source": "office/plots", "destination": "nas/plots", "exclude": ["*.tmp"]},
    {"name": "to-tablets", "source": "nas/plots", "destination": "tablets"}
  ]
}
