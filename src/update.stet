// What the office records after the draw.
import json { Json }
import time { Date }

pub data Update is Json {
  on: Date,
  cancel: Text,  // an application's id
}
