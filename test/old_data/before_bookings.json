{"id":"0664a5b8d2208061fed89121de333d4c","name":"Oven","functions":["bake","light","grill","service"],"slots":3,"phones_per_entry":4,"functions_per_entry":3,"grants":[{"id":"0664a5b8d2208205c2d844020663d89c","holder":"Owner","role":"owner","member":"m0664a5b8d1d6ca5930b1bb8b989213d6","phone":"ann-phone","functions":["manage"],"status":"active"},{"id":"0664a5b8d22850468d1a5c682ec794ec","holder":"bo","role":"guest","phone":"bo","functions":["bake"],"until":"9999-01-01T00:00:00.000Z","status":"active"},{"id":"0664a5b8d257306168f7cef13cdbaeff","holder":"di","role":"guest","phone":"di","functions":["grill"],"status":"installing"},{"id":"0664a5b8d25b18f7744aca8392df851e","holder":"ed","role":"guest","phone":"ed","functions":["service"],"status":"waiting"},{"id":"0664a5b8d230201610a187311f2bc439","holder":"cy","role":"guest","phone":"cy","functions":["light"],"status":"removing","ended_because":"withdrawn","ended_at":"2027-01-09T16:39:53.441Z"},{"id":"0664a5b8d224687c0db1b47e96b91fd3","holder":"bo","role":"guest","phone":"bo","functions":["bake"],"status":"superseded","ended_because":"withdrawn","ended_at":"2027-01-09T16:39:53.434Z"},{"id":"0664a5b8d24b78ce8741f81b8e0d0709","holder":"gus","role":"guest","phone":"gus","functions":["grill"],"status":"removed","ended_because":"withdrawn","ended_at":"2027-01-09T16:39:53.436Z"}],"plan":[{"phones":["ann-phone"],"functions":["manage"]},{"phones":["bo"],"functions":["bake"]},{"phones":["di"],"functions":["grill"]}],"confirmed_table":[{"phones":["ann-phone"],"functions":["manage"]},{"phones":["bo"],"functions":["bake"]},{"phones":["cy"],"functions":["light"]}],"confirmed_edit":2,"needs_key":false,"out_of_step":false}