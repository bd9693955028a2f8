{"tile_count":1,"cut_tiles":[{"tile":1,"pieces":[{"piece":1,"cuts":[{"path":[[300,100],[100,100],[100,300]],"offcut_for":2}],"on_tile":{"outline":[[100,100],[100,300],[0,300],[0,0],[300,0],[300,100]],"holes":[]},"turn":0,"column":0,"row":0,"on_floor":{"outline":[[100,100],[100,300],[0,300],[0,0],[300,0],[300,100]],"holes":[]}},{"piece":2,"from_offcut_of":1,"cuts":[{"path":[[300,202],[102,202]]},{"path":[[252,102],[252,202]]}],"on_tile":{"outline":[[252,202],[102,202],[102,102],[252,102]],"holes":[]},"turn":0,"column":1,"row":0,"on_floor":{"outline":[[453,100],[303,100],[303,0],[453,0]],"holes":[]}}]}],"whole_tiles":[]}
