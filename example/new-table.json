{
  "default": "regional",
  "answering_points": [
    {
      "name": "coast",
      "formerly": "west",
      "origins": ["trunk-1"],
      "polygons": [
        [
          [[-123, 45], [-122, 45], [-122, 46], [-123, 46], [-123, 45]],
          [[-122.6, 45.4], [-122.4, 45.4], [-122.4, 45.6], [-122.6, 45.6], [-122.6, 45.4]]
        ]
      ],
      "addresses": [{"town": "Alder"}]
    },
    {
      "name": "east",
      "origins": ["trunk-12"],
      "polygons": [[[[-122, 45], [-121, 45], [-121, 46], [-122, 46], [-122, 45]]]],
      "addresses": [{"town": "Birch"}, {"town": "Alder", "street": "Mill Road", "numbers": [100, 199]}]
    },
    {
      "name": "airport",
      "polygons": [[[[-122.6, 45.4], [-122.4, 45.4], [-122.4, 45.6], [-122.6, 45.6], [-122.6, 45.4]]]],
      "addresses": [{"town": "Alder", "street": "Terminal Way"}]
    },
    {"name": "regional"}
  ]
}
