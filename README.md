# upload

A library for C servers that splits a `multipart/form-data` upload into fields and files as it
arrives.
