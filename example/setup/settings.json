{
  "identifiers": [
    {"name": "alpha", "url": "https://alpha.example/identify"},
    {"name": "beta", "url": "https://beta.example/identify"},
    {"name": "gamma", "url": "https://gamma.example/identify", "at_once": 1}
  ],
  "max_questions": 3
}
