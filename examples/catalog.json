{
  "piece_size": 4096,
  "files": [
    {
      "name": "ice-cores.csv",
      "size": 10000,
      "first_copy": [{"tape": 1, "start": 500, "pieces": 3}],
      "second_copy": [{"tape": 4, "start": 0, "pieces": 3}]
    },
    {
      "name": "sky-survey.fits",
      "size": 1228800,
      "first_copy": [
        {"tape": 2, "start": 0, "pieces": 100},
        {"tape": 3, "start": 0, "pieces": 100},
        {"tape": 1, "start": 0, "pieces": 100}
      ]
    }
  ],
  "bad_spots": [{"tape": 1, "position": 501}]
}
