{"tile_count":1,"cut_tiles":[{"tile":1,"pieces":[{"piece":1,"cuts":[{"path":[[300,102],[100,100],[100,300]],"stop_short":0.1,"offcut_for":2}],"on_tile":{"outline":[[100,100],[100,300],[0,300],[0,0],[300,0],[300,102]],"holes":[]},"turn":0,"column":0,"row":0,"on_floor":{"outline":[[100,100],[100,300],[0,300],[0,0],[300,0],[300,102]],"holes":[]}},{"piece":2,"from_offcut_of":1,"cuts":[{"path":[[102,198],[300,198]]},{"path":[[150,300],[150,198]]}],"on_tile":{"outline":[[300,300],[150,300],[150,198],[300,198]],"holes":[]},"turn":0,"column":1,"row":0,"on_floor":{"outline":[[453,102],[303,102],[303,0],[453,0]],"holes":[]}}]}],"whole_tiles":[]}
