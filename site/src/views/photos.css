/* Nothing is cropped, since that could cut out one of the people whom the caption names. */
img { display: block; width: 100%; height: 100%; object-fit: contain; background: #efe8df }
