{
  "color_distance": 3,
  "size_distance": "10%",
  "contrast": 4.5,
  "tokens": [
    {"name": "text", "purpose": "text", "value": "#333333"},
    {"name": "text-muted", "purpose": "text", "value": "#777777"},
    {"name": "surface", "purpose": "background", "value": "#ffffff"},
    {"name": "line", "purpose": "border", "value": "#dddddd"},
    {"name": "hairline", "purpose": "border", "value": "1px"},
    {"name": "space-4", "purpose": "spacing", "value": "1rem"}
  ]
}
