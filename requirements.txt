# files: model/voxel_grid.py model/swept_volume.py
