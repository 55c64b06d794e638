// What the office records after the draw.
import json { Json }
import time { Date }
import ./application { Application }

pub data Update is Json {
  on: Date,
  cancel: Text? = none,  // an application's id
  application: Application? = none,
}
  where Int(cancel is not none) + Int(application is not none) == 1,
    "an update needs exactly one of cancel and application"
