{
  "university": "Sample University",
  "exam_groups": [["WAEC", "NECO"], ["NABTEB"]],
  "subjects": [
    "ENGLISH", "MATHS", "FURTHER-MATHS", "PHYSICS", "CHEMISTRY", "BIOLOGY", "AGRIC", "GEOGRAPHY",
    "TECHNICAL-DRAWING", "COMPUTER-STUDIES", "ECONOMICS", "COMMERCE", "ACCOUNTS", "GOVERNMENT",
    "HISTORY", "CIVIC", "LITERATURE", "CRS", "ISLAMIC-STUDIES", "FRENCH", "HAUSA", "IGBO", "YORUBA"
  ],
  "courses": [
    {
      "code": "MEDICINE",
      "name": "Medicine and Surgery",
      "routes": [
        {
          "max_sittings": 1,
          "exam_groups": [["WAEC", "NECO"]],
          "compulsory": { "ENGLISH": "C6", "MATHS": "C6", "PHYSICS": "C6", "CHEMISTRY": "C6", "BIOLOGY": "C6" }
        }
      ]
    },
    {
      "code": "CIVIL-ENG",
      "name": "Civil Engineering",
      "routes": [
        {
          "max_sittings": 2,
          "exam_groups": [["WAEC", "NECO", "NABTEB"]],
          "compulsory": { "ENGLISH": "C6", "MATHS": "B3", "PHYSICS": "C6", "CHEMISTRY": "C6" },
          "choices": [
            { "name": "TECHNICAL", "count": 1, "grade": "C6", "from": ["FURTHER-MATHS", "TECHNICAL-DRAWING", "GEOGRAPHY"] }
          ]
        }
      ]
    },
    {
      "code": "MICROBIOLOGY",
      "name": "Microbiology",
      "routes": [
        {
          "max_sittings": 2,
          "compulsory": { "ENGLISH": "C6", "MATHS": "C6", "PHYSICS": "C6", "CHEMISTRY": "C6", "BIOLOGY": "C6" }
        }
      ]
    },
    {
      "code": "AGRICULTURE",
      "name": "Agriculture",
      "routes": [
        {
          "max_sittings": 2,
          "compulsory": { "ENGLISH": "C6", "MATHS": "C6", "CHEMISTRY": "C6" },
          "choices": [
            { "name": "LIFE-SCIENCE", "count": 1, "grade": "C6", "from": ["BIOLOGY", "AGRIC"] },
            { "name": "RELATED", "count": 1, "grade": "C6", "from": ["PHYSICS", "BIOLOGY", "GEOGRAPHY", "ECONOMICS"] }
          ]
        }
      ]
    },
    {
      "code": "ECONOMICS",
      "name": "Economics",
      "routes": [
        {
          "max_sittings": 2,
          "compulsory": { "ENGLISH": "C6", "MATHS": "C6", "ECONOMICS": "C6" },
          "choices": [{ "name": "OTHER", "count": 2, "grade": "C6" }]
        }
      ]
    },
    {
      "code": "LAW",
      "name": "Law",
      "routes": [
        {
          "max_sittings": 1,
          "compulsory": { "ENGLISH": "C6", "MATHS": "C6", "LITERATURE": "C6" },
          "choices": [
            { "name": "ARTS", "count": 2, "grade": "C6", "from": ["GOVERNMENT", "HISTORY", "ECONOMICS", "CRS", "ISLAMIC-STUDIES"] }
          ]
        },
        {
          "max_sittings": 2,
          "compulsory": { "ENGLISH": "C6", "MATHS": "C6", "LITERATURE": "C6" },
          "choices": [
            { "name": "ARTS", "count": 3, "grade": "C6", "from": ["GOVERNMENT", "HISTORY", "ECONOMICS", "CRS", "ISLAMIC-STUDIES"] }
          ]
        }
      ]
    }
  ]
}
