{"tile_count":4,"cut_tiles":[{"tile":1,"pieces":[{"piece":1,"cuts":[{"path":[[100,0],[100,300]]}],"on_tile":{"outline":[[100,300],[0,300],[0,0],[100,0]],"holes":[]},"turn":0,"column":3,"row":0,"on_floor":{"outline":[[1000,300],[900,300],[900,0],[1000,0]],"holes":[]}}]}],"whole_tiles":[{"first_tile":2,"row":0,"first_column":0,"last_column":2}]}
